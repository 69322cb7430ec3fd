// Saves a pool as bytes, and restores it from them.

part of holepool

// Replaces what the buffer holds by a save of this pool. It allocates only if the buffer is too
// small, so one buffer can serve every frame.
pub fn Pool.save(self, edit buffer: List<u8>) {
  claim never panics
  claim terminates
  claim save_format.read(buffer) is some(save) and @matches(save)
  claim buffer.size <= 64 + @size * @object_size() + 8 * @slots.touched

  proof runs.list_is_right(@runs, @slots)
  save_format.write(@slots, @runs, @size, edit buffer)
}

// Why a restore was refused. If several apply, it's the first.
pub type RestoreError = damaged | mismatched | too_small

RestoreError is Shown {
  fn text(self) -> Text {
    match self {
      :damaged => "the bytes aren't a save of a known version"
      :mismatched => "the save's object size or last generation differs from the pool's"
      :too_small => "the save has touched more slots than the pool has"
    }
  }
}

// Replaces all that the pool holds by a save, which may come from any pool, and may be forged. The
// pool keeps its region and capacity, and its walks end. If the save is refused, nothing changes.
//
// Drop any handles that were given out after the save, since a replay will give them out again.
pub fn Pool.restore(edit self, bytes: [u8]) fails RestoreError {
  claim never panics except [out_of_restores]
  claim before out_of_restores() { (old self).times_reset() == (1 << 63) - 1 }
  claim terminates
  claim @capacity() == (old self).capacity() and @object_size() == (old self).object_size()
  claim if fails { identical(self, old self) }
  claim if succeeds { save_format.read(bytes) is some(saved) and @matches(saved) }
  claim if succeeds { @times_reset == old @times_reset + 1 }

  // It's refused for the first reason that applies, and only if one does.
  claim if save_format.read(bytes) is some(saved) {
    if saved.object_size != (old self).object_size()
        or saved.last_generation != old @slots.last_generation {
      fails :mismatched
    } else if saved.touched > (old self).capacity() {
      fails :too_small
    } else {
      succeeds
    }
  } else {
    fails :damaged
  }

  save = save_format.read(bytes) else fail :damaged
  if save.object_size != @object_size() or save.last_generation != @slots.last_generation {
    fail :mismatched
  }

  if save.touched > @capacity() { fail :too_small }

  @slots.replace_all(save.touched, save.generations, save.masks)
  @retired = @slots.recount_wear()
  @runs = save_format.unpack_starts(save.starts, edit @slots)
  save_format.unpack_objects(save.objects, edit @slots)
  @size = save.live_count
  @end_walks()
}
