// Visits the live objects, in the order of their slots.

part of holepool

// Calls visit with each object's handle and bytes. It stops at the first call that fails.
pub fn Pool.each<E>(self, visit: fn(Handle, [u8]) fails E) fails E {
  var slot = @skip_run(0)
  while slot < @touched {
    decreases @touched - slot

    visit(@handle_at(slot), @slots.object(slot))
    slot = @skip_run(slot + 1)
  }
}

// Lets keep change each object, and destroys those for which it returns false. It stops at the
// first call that fails, and keeps that object.
pub fn Pool.retain<E>(edit self, keep: fn(Handle, edit [u8]) -> Bool fails E) fails E {
  var slot = @skip_run(0)
  while slot < @touched {
    decreases @touched - slot

    // This is read first, because destroying the object would bury the start of the next run.
    upcoming = @skip_run(slot + 1)
    if not keep(@handle_at(slot), edit @slots.object(slot)) { @vacate(slot) }
    slot = upcoming
  }
}
