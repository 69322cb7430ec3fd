// Saves a pool as bytes.

part of holepool

// Replaces what the buffer holds by a save of this pool. It allocates only if the buffer is too
// small, so one buffer can serve every frame.
pub fn Pool.save(self, edit buffer: List<u8>) {
  save_format.write(@slots, @runs, @size, @last_generation, edit buffer)
}
