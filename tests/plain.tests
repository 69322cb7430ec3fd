// Runs the pool beside a plain one that searches for everything, and expects the same handles in
// the same order. Which hole is filled isn't promised, but a game's replay would notice a change.

import holepool { Full, Handle, Pool }
import random
import ./forgery { Forgery }
import ./helpers { handle_of, save_of }

type State = live | hole | retired

type PlainPool {
  capacity: Size,
  last_generation: u32,

  // These have an item for each slot that has been touched.
  states: List<State> = [],
  generations: List<u32> = [],

  // The start of each run that has a hole. The last of them is used first.
  runs: List<Int> = [],
}

fn PlainPool.handle_at(self, slot: Int) -> Handle { handle_of(u32(slot), @generations[slot]) }

fn PlainPool.run_from(self, start: Int) -> [State] {
  rest = @states[start..]
  rest[..rest.find(:live) else rest.size]
}

fn PlainPool.create(edit self) -> Handle? {
  if @runs.last() is some(start) {
    slot = start + (@run_from(start).find_last(:hole) else panic("a listed run has a hole"))
    @states[slot] = :live
    @generations[slot] += 1
    if not @run_from(start).has(:hole) { @runs.pop() }
    return @handle_at(slot)
  }

  if @states.size == @capacity { return none }
  @states.push(:live)
  @generations.push(1)
  @handle_at(@states.size - 1)
}

fn PlainPool.destroy(edit self, handle: Handle) -> Bool {
  slot = Int(handle.slot)
  if @states.get(slot) is not some(:live) or @handle_at(slot) != handle { return false }
  @states[slot] = if handle.generation == @last_generation { :retired } else { :hole }
  start = (@states[..slot].find_last(:live) else -1) + 1
  if @runs.find(slot + 1) is some(at) { @runs.remove(at) }
  if @run_from(start).has(:hole) { @runs.push_unique(start) }
  true
}

// The first live object in this slot or a later one.
fn PlainPool.first_from(self, slot: Int) -> Handle? {
  @handle_at(slot + try @states[slot..].find(:live))
}

fn PlainPool.handles(self) -> List<Handle> {
  var handles = List<Handle>()
  for slot, state in @states {
    if state is :live { handles.push(@handle_at(slot)) }
  }

  handles
}

// Each method does one thing to both pools, and expects them to agree.
type Twins { pool: Pool, plain: PlainPool, rng: random.Rng, issued: List<Handle> = [] }

fn Twins.new(capacity: Size, last_generation: u32, seed: Int) -> Twins {
  Twins {
    pool: Pool(List.filled(holepool.region_size(capacity, 16), u8(0xa5)), 16, last_generation),
    plain: PlainPool { capacity, last_generation },
    rng: random.new(seed),
  }
}

// An object holds its own handle twice, so that a mix-up or a stray write shows.
fn is_intact(handle: Handle, bytes: [u8]) -> Bool {
  bytes.load_le64(0) == handle.bits() and bytes.load_le64(8) == handle.bits()
}

fn Twins.create(edit self, count: Int) {
  for _ in 0..count {
    handle = @plain.create() else {
      expect @pool.create() fails Full {}
      return
    }

    expect @pool.create() == handle
    edit bytes = @pool.get(handle) else panic("a new handle was refused")
    expect bytes.load_le64(0) == 0 and bytes.load_le64(8) == 0
    for at in [0, 8] { bytes.store_le64(at, handle.bits()) }
    @issued.push(handle)
  }
}

fn Twins.destroy(edit self, handle: Handle) {
  expect @pool.destroy(handle) == @plain.destroy(handle)
}

fn Twins.clear(edit self) {
  @pool.clear()
  for handle in @plain.handles() { expect @plain.destroy(handle) }
}

fn Twins.retain(edit self, percent_kept: Int) {
  var visited = List<Handle>(), doomed = List<Handle>(), rng = random.new(@rng.next())
  @pool.retain((handle, edit bytes) => {
    expect is_intact(handle, bytes)
    visited.push(handle)
    is_kept = rng.below(100) < percent_kept
    if not is_kept { doomed.push(handle) }
    is_kept
  })

  expect visited == @plain.handles()
  for handle in doomed { expect @plain.destroy(handle) }
}

// Walks with a cursor, while some objects destroy themselves or another, which may be gone already.
fn Twins.attack(edit self, percent_attacking: Int) {
  var cursor = @pool.cursor(), from = 0
  while @plain.first_from(from) is some(handle) {
    expect @pool.next(edit cursor) == handle
    from = Int(handle.slot) + 1
    while @rng.below(100) < percent_attacking {
      @destroy(match @rng.below(3) {
        0 => handle
        1 => @plain.first_from(from) else handle
        else => @rng.choice(@issued) else handle
      })
    }
  }

  expect @pool.next(edit cursor) is none
}

// Walks with a cursor, while objects are created and whole stretches of them are destroyed. The
// walk may skip the new ones, so it's checked by the rules and not against the plain pool's.
fn Twins.churn(edit self) {
  owed = @plain.handles()
  var cursor = @pool.cursor(), visited = Set<Handle>(), last = -1
  while @pool.next(edit cursor) is some(handle) {
    expect handle.slot > last and @plain.first_from(handle.slot) == handle
    visited.add(handle)
    last = handle.slot
    while @rng.below(10) == 0 {
      if @rng.below(2) == 0 {
        @create(@rng.below(20))
        continue
      }

      from = max(last - @rng.below(70), 0)
      to = last + @rng.below(700)
      var doomed = @plain.handles().filter(other => from <= other.slot < to)
      @rng.shuffle(edit doomed)
      for other in doomed { @destroy(other) }
    }
  }

  expect owed.all(handle => visited.has(handle) or not @pool.has(handle))
}

// Moves to a new pool by way of a save. The plain pool just carries on.
fn Twins.migrate(edit self, spare_slots: Size) {
  save = save_of(@pool)
  @plain.capacity = @plain.states.size + spare_slots
  region = List.filled(holepool.region_size(@plain.capacity, 16), u8(@rng.below(256)))
  @pool = Pool(region, 16, @plain.last_generation)
  @pool.restore(save)
}

fn Twins.compare(self) {
  var visited = List<Handle>()
  @pool.each((handle, bytes) => {
    expect is_intact(handle, bytes)
    visited.push(handle)
  })

  expect visited == @plain.handles() and @pool.size == visited.size
  expect @pool.retired == @plain.states.count(state => state is :retired)
}

const many_uses: u32 = 0xffff_ffff

test "it gives the plain pool's answers in a game's frame loop" {
  var twins = Twins(2000, each(2, many_uses), 1)
  for frame in 0..120 {
    twins.create(if frame % 40 == 0 { 1500 } else { 1 })
    twins.retain(85)
    twins.attack(2)
    twins.compare()
  }
}

test "a cursor misses no survivor while groups are emptied and refilled around it" (seed: u8) {
  set_time_limit(120s)
  var twins = Twins(2000, if seed % 4 == 0 { 2 } else { many_uses }, seed)
  twins.create(1900)
  twins.retain(if seed % 2 == 0 { 90 } else { 10 })
  twins.churn()
  twins.compare()
}

type Percent = Int where 0 <= it <= 100
type Step = create(u8) | fill | retain(Percent) | attack(Percent) | churn | thin | migrate(u8)
type Capacity = Int where 0 <= it <= 900
type Uses = u32 where 1 <= it <= 4

test "it gives the plain pool's answers" (
  capacity: Capacity,
  uses: Uses?,
  seed: u8,
  steps: [Step; 8],
) {
  var twins = Twins(capacity, uses else many_uses, seed)
  twins.create(capacity - capacity / 4)
  for step in steps {
    match step {
      :create(count) => twins.create(count)
      :fill => twins.create(capacity + 1)
      :retain(percent) => twins.retain(percent)
      :attack(percent) => twins.attack(percent * 9 / 10)
      :churn => twins.churn()
      :thin => twins.retain(3)
      :migrate(spare_slots) => twins.migrate(spare_slots)
    }

    twins.compare()
  }
}

test "a pool that's restored in every frame gives the answers of a plain one that never is" {
  var twins = Twins(600, each(2, 4, many_uses), 1)
  for frame in 0..60 {
    twins.create(if frame % 20 == 0 { 500 } else { 20 })
    twins.retain(85)
    twins.migrate(50)
    twins.attack(2)
    twins.compare()
  }
}

test "a pool that's cleared gives the answers of a plain one whose objects are each destroyed" {
  var twins = Twins(600, each(1, 2, 4, many_uses), each(0..4))
  for _ in 0..12 {
    twins.create(twins.rng.below(400))
    twins.retain(60)
    twins.churn()
    twins.compare()
    twins.clear()
    twins.compare()
  }
}

// Whether a plain pool could have come to be in this state.
fn PlainPool.keeps_rules(self) -> Bool {
  var starts = List<Int>()
  for slot, state in @states {
    if state is :live and not (1 <= @generations[slot] <= @last_generation) { return false }
    if state is :hole and @generations[slot] >= @last_generation { return false }
    if (slot == 0 or @states[slot - 1] is :live) and @run_from(slot).has(:hole) {
      starts.push(slot)
    }
  }

  @runs.sorted() == starts
}

// It has to have from 1 to 64 slots.
fn PlainPool.forge(self) -> List<u8> {
  var mask = u64(0), objects = List<u8>()
  for handle in @handles() {
    mask |= u64(1) << handle.slot
    for _ in 0..2 { objects.put_le64(handle.bits()) }
  }

  Forgery {
    object_size: 16,
    last_generation: @last_generation,
    touched: u32(@states.size),
    live_count: u32(mask.count_ones()),
    generations: @generations,
    masks: [mask],
    starts: @runs.reversed().map(start => u32(start)),
    objects,
  }.bytes()
}

// Returns whether the forgery was accepted. If it was, the pool is used until it has worn out.
fn try_forgery(plain: PlainPool) -> Bool {
  var twins = Twins(plain.capacity, plain.last_generation, 1)
  forged = plain.forge()
  if not plain.keeps_rules() {
    expect twins.pool.restore(forged) fails :damaged
    return false
  }

  twins.pool.restore(forged)
  expect save_of(twins.pool) == forged
  twins.plain = plain
  while twins.pool.retired < plain.capacity {
    twins.compare()
    twins.create(2)
    twins.retain(40)
  }

  true
}

// Each slot is live or not in any generation from 0 to 3, and the list has up to two of any starts.
test "every forgery of four slots is refused if it breaks a rule, and otherwise works" {
  set_time_limit(120s)
  var lists: List<List<Int>> = [[]], accepted = 0
  for first in 0..=4 {
    lists.push([first])
    for second in 0..=4 { lists.push([first, second]) }
  }

  for digits in 0..8.pow(4) {
    generations = List.filled_by(4, slot => u32((digits >> (3 * slot)) & 3))
    states = List.filled_by(4, slot => match (digits >> (3 * slot)) & 7 {
      0 => State.retired
      1..=3 => State.hole
      else => State.live
    })

    for runs in lists {
      plain = PlainPool { capacity: 5, last_generation: 2, states, generations, runs }
      accepted += Int(try_forgery(plain))
    }
  }

  // A slot has four true states, and 24 of those pools have two runs to list, in either order.
  expect accepted == 4.pow(4) + 24
}
