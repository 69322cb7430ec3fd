#!/bin/sh
# Releases programs that have added this package, and checks what they print. The package's own
# proofs can't stand in for this, since a caller's release assumes less than they do.
set -eu

package=$PWD
work=$(mktemp -d)
trap 'rm -rf "$work"' EXIT
cd "$work"
stet new app tool empty > /dev/null
cd app
stet add "$package" games/holepool > /dev/null

# Releases the program in src/, which should print $2, and then empties that folder.
expect_output() {
  echo "$1"
  stet release
  printed=$(out/main)
  if [ "$printed" != "$2" ]; then
    echo "It printed \"$printed\", and not \"$2\"."
    exit 1
  fi

  rm src/*
}

# Each of a page's examples ends with the block that has its main. A block is src/main.stet unless
# its first line names a file, and the comment after each print says what that prints.
for page in "$package"/README.md "$package"/docs/*.md; do
  name=${page#"$package"/}
  for block in $(seq "$(grep -c '^```stet$' "$page")"); do
    awk -v block="$block" '/^```/ { on = $0 == "```stet" && ++seen == block; next } on' \
      "$page" > "$work/block"
    file=$(sed -n '1s|^// src/||p' "$work/block")
    cp "$work/block" "src/${file:-main.stet}"
    if grep -q '^fn main' "$work/block"; then
      expect_output "$name, block $block" "$(sed -n 's|.*Console.print.*// ||p' src/main.stet)"
    fi
  done

  [ -z "$(ls src)" ] || { echo "The last example in $name has no main."; exit 1; }
done

cat > src/frame.stet <<'END'
must not panic

import games/holepool { Handle, Pool }

pub fn kill(edit pool: Pool, handle: Handle) -> Bool {
  claim never panics

  pool.destroy(handle)
}
END
cat > src/main.stet <<'END'
import games/holepool { Pool }
import ./frame

fn main() {
  var pool = Pool.with_capacity(4, 4)
  handle = pool.create()
  Console.print("{frame.kill(edit pool, handle)}")
}
END
expect_output "Destroying under must not panic" "true"

cat > src/frame.stet <<'END'
must not panic

import games/holepool { Handle, Pool }

pub fn play(edit pool: Pool, edit save: List<u8>) -> (Handle, Handle?, Handle?) {
  claim never panics

  created = pool.create()
  pool.save(edit save)
  var cursor = pool.cursor()
  (created, pool.next(edit cursor), pool.next(edit cursor))
}
END
cat > src/main.stet <<'END'
import games/holepool { Pool }
import ./frame

fn main() {
  var pool = Pool.with_capacity(4, 4), save = List<u8>()
  (created, first, second) = frame.play(edit pool, edit save)
  Console.print("{save.size} {first == created} {second is none}")
}
END
expect_output "Creating, saving and stepping under must not panic" "52 true true"

# A release rests on the claims of all the pool's code that the program reaches, from any module.
# So one method can spoil the proofs of the rest, and this program calls them all.
cat > src/frame.stet <<'END'
must not panic

import games/holepool { Cursor, Handle, Pool }

pub fn spawn(edit pool: Pool) -> Handle { pool.create() }

pub fn paint(edit pool: Pool, bits: u64, color: u8) {
  if edit pool.get(Handle.from_bits(bits)) is some(bytes) { bytes.fill(color) }
}

pub fn is_alive(pool: Pool, handle: Handle) -> Bool { pool.has(handle) }

pub fn shape(pool: Pool) -> (Size, Size) { (pool.capacity(), pool.object_size()) }

pub fn checkpoint(pool: Pool, edit save: List<u8>) { pool.save(edit save) }

pub fn step(pool: Pool, edit cursor: Cursor) -> Handle? {
  proved require pool.suits(cursor)

  pool.next(edit cursor)
}

pub fn respawn_all(edit pool: Pool) {
  var cursor = pool.cursor()
  while pool.next(edit cursor) is some(handle) {
    invariant pool.suits(cursor)

    if pool.destroy(handle) { _ = pool.create() }
  }
}

pub fn last_of(pool: Pool) -> u64 {
  var last: u64 = 0
  pool.each((handle, _) => { last = handle.bits() })
  last
}

pub fn drop_unpainted(edit pool: Pool) { pool.retain((_, edit bytes) => not bytes.has(0)) }
END
cat > src/main.stet <<'END'
must only panic explicitly

import games/holepool { Pool }
import ./frame

fn roll_back(edit pool: Pool, save: [u8]) {
  claim never panics except [holepool.out_of_restores]

  pool.clear()
  pool.restore(save)
}

fn main() {
  var pool = Pool.with_capacity(4, 4), save = List<u8>()
  ship = frame.spawn(edit pool)
  _ = frame.spawn(edit pool)
  frame.paint(edit pool, ship.bits(), 7)
  frame.drop_unpainted(edit pool)
  frame.checkpoint(pool, edit save)
  frame.respawn_all(edit pool)
  Console.print("{pool.size} {frame.is_alive(pool, ship)}")

  roll_back(edit pool, save)
  var cursor = pool.cursor()
  Console.print("{frame.step(pool, edit cursor) == ship} {frame.last_of(pool) == ship.bits()}")
  Console.print("{frame.shape(Pool.new(List.filled(100, u8(0)), 4))}")
}
END
for method in $(sed -En 's/^pub (inline )?fn (Pool|Handle|Cursor)\.([a-z_]+).*/\3/p' "$package"/*.stet); do
  grep -q "\.$method(" src/*.stet || { echo "This program has to call $method too."; exit 1; }
done
expect_output "Every method" "1 false
true true
(4, 4)"
