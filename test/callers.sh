#!/bin/sh
# Releases programs that have added this package, and checks what they print. The package's own
# proofs can't stand in for this, since a caller's release assumes less than they do.
set -eu

package=$PWD
work=$(mktemp -d)
trap 'rm -rf "$work"' EXIT
cd "$work"
stet new app tool empty > /dev/null
cd app
stet add "$package" games/holepool > /dev/null

# Releases the program in src/, which should print $2, and then empties that folder.
expect_output() {
  echo "$1"
  stet release
  printed=$(out/main)
  if [ "$printed" != "$2" ]; then
    echo "It printed \"$printed\", and not \"$2\"."
    exit 1
  fi

  rm src/*
}

cat > src/frame.stet <<'END'
must not panic

import games/holepool { Handle, Pool }

pub fn kill(edit pool: Pool, handle: Handle) -> Bool {
  claim never panics

  pool.destroy(handle)
}
END
cat > src/main.stet <<'END'
import games/holepool { Pool }
import ./frame

fn main() {
  var pool = Pool.with_capacity(4, 4)
  handle = pool.create()
  Console.print("{frame.kill(edit pool, handle)}")
}
END
expect_output "Destroying under must not panic" "true"

cat > src/frame.stet <<'END'
must not panic

import games/holepool { Handle, Pool }

pub fn play(edit pool: Pool, edit save: List<u8>) -> (Handle, Handle?, Handle?) {
  claim never panics

  created = pool.create()
  pool.save(edit save)
  var cursor = pool.cursor()
  (created, pool.next(edit cursor), pool.next(edit cursor))
}
END
cat > src/main.stet <<'END'
import games/holepool { Pool }
import ./frame

fn main() {
  var pool = Pool.with_capacity(4, 4), save = List<u8>()
  (created, first, second) = frame.play(edit pool, edit save)
  Console.print("{save.size} {first == created} {second is none}")
}
END
expect_output "Creating, saving and stepping under must not panic" "52 true true"
