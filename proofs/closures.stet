// The claims on `each` and `retain` are about their calls of `show` and `ask`, since a claim can't
// name a closure's. These two laws cover the step from each helper to its closure. Nothing calls
// them.

part of holepool

data Halted {}

// `show` calls its closure once, with the handle and the bytes, and fails just if that does.
fn show_hands_over(handle: Handle, bytes: [u8], should_fail: Bool) -> Bool {
  claim never panics
  claim result

  var calls = 0, was_handed = false, has_failed = false
  show(handle, bytes, (given, seen) => {
    calls += 1
    was_handed = given == handle and seen == bytes
    if should_fail { fail Halted {} }
  }) catch _ {
    has_failed = true
  }

  calls == 1 and was_handed and has_failed == should_fail
}

// So does `ask`, which also keeps what the closure wrote, and returns its answer. With no answer,
// the closure fails.
fn ask_hands_over(edit slots: Slots, handle: Handle, contents: [u8], answer: Bool?) -> Bool {
  proved require is_on(slots.live, handle.slot), contents.size == slots.object_size
  claim never panics
  claim result and slots.bytes_of(handle.slot) == contents

  before = copy slots.object(handle.slot)
  var calls = 0, was_handed = false
  reply = some(ask(edit slots, handle, (given, edit bytes) => {
    calls += 1
    was_handed = given == handle and bytes == before
    bytes.copy_from(contents)
    answer else fail Halted {}
  })) catch _ {
    none
  }

  calls == 1 and was_handed and reply == answer
}
