// Times a game's frame loop, in which waves of objects fill the pool and then die away.
//
// With no arguments it runs a large pool and a small one. To run another, pass its slots, its
// frames and, if it isn't 32, its objects' size. The answers go to standard output and the times to
// standard error, so that `stet profile` can compare two builds.
import holepool { Handle, Pool }
import random

// An object's layout.
const life_at = 0    // The frames that it has left.
const temper_at = 4  // Decides in which frames it attacks.
const target_at = 8
const position_at = 16
const speed_at = 24
const smallest_object = 32

const frames_per_wave = 300

type Game {
  pool: Pool,
  rng: random.Rng,

  // The newest objects, from which targets are picked.
  recent: List<Handle>,

  created: Int = 0,
  hits: Int = 0,
  misses: Int = 0,
  visits: Int = 0,
  checksum: u64 = 0,
}

fn Game.spawn(edit self, count: Int) {
  for _ in 0..count {
    handle = @pool.create() catch _ { return }
    life = if @rng.below(200) == 0 { 500 } else { 1 + @rng.below(90) }
    dice = @rng.next()
    edit bytes = @pool.get(handle) else panic("it was just created")
    bytes.store_le32(life_at, u32(life))
    bytes.store_le32(temper_at, u32(dice & 63))
    bytes.store_le64(target_at, @recent[Int(dice >> 56)].bits())
    bytes.store_le64(position_at, u64(@created))
    bytes.store_le64(speed_at, dice)
    @recent[@created % 256] = handle
    @created += 1
  }
}

fn Game.age(edit self) {
  @pool.retain((_, edit bytes) => {
    life = bytes.load_le32(life_at) - 1
    bytes.store_le32(life_at, life)
    life > 0
  })
}

fn Game.attack(edit self, frame: Int) {
  var cursor = @pool.cursor()
  while @pool.next(edit cursor) is some(handle) {
    bytes = @pool.get(handle) else panic("a cursor returns live objects")
    if bytes.load_le32(temper_at) != frame % 64 { continue }
    target = Handle.from_bits(bytes.load_le64(target_at))
    if @pool.destroy(target) { @hits += 1 } else { @misses += 1 }
  }
}

fn Game.draw(edit self) {
  var sum: u64 = 0
  @pool.each((_, bytes) => { sum = sum +% bytes.load_le64(position_at) })
  @checksum = @checksum *% 31 +% sum
  @visits += @pool.size
}

// Adds the time that an action takes to a total.
fn timed(edit total: Duration, action: fn()) {
  start = Clock.monotonic()
  action()
  total += Clock.monotonic() - start
}

fn play(slots: Size, frames: Size, object_size: Size) {
  start = Clock.monotonic()
  var game = Game {
    pool: Pool.with_capacity(slots, object_size),
    rng: random.new(1),
    recent: List.filled(256, Handle.from_bits(0)),
  }

  var spawning = 0s, aging = 0s, attacking = 0s, drawing = 0s, live_before_wave = 0
  for frame in 0..frames {
    is_wave = frame % frames_per_wave == 0
    if is_wave { live_before_wave = game.pool.size }

    // The trickle is one object a frame for every 5,000 slots.
    trickle = (frame + 1) * slots / 5000 - frame * slots / 5000
    timed(edit spawning, () => game.spawn(if is_wave { slots * 3 / 4 } else { trickle }))
    timed(edit aging, () => game.age())
    timed(edit attacking, () => game.attack(frame))
    timed(edit drawing, () => game.draw())
  }

  Console.print("{slots} slots, {frames} frames: {game.created} created, {game.visits} drawn")
  Console.print("  {game.hits} hits, {game.misses} misses, {live_before_wave} live before a wave")
  Console.print("  checksum {game.checksum.hex(16)}")
  parts = [spawning, aging, attacking, drawing].map(part => part.ms())
  Log.line("{(Clock.monotonic() - start).ms()} ms. To spawn, age, attack and draw: {parts}")
}

fn main() -> u8 {
  match Env.args().map(arg => arg.to_int() else -1) {
    [] => {
      play(1_000_000, 600, smallest_object)
      play(10_000, 30_000, smallest_object)
    }
    [slots, frames] if slots >= 0 and frames >= 0 => play(slots, frames, smallest_object)
    [slots, frames, size] if slots >= 0 and frames >= 0 and size >= smallest_object => {
      play(slots, frames, size)
    }
    else => {
      Log.line("usage: frames [SLOTS FRAMES [OBJECT_SIZE]]")
      return 2
    }
  }

  0
}
