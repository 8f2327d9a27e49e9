#!/bin/sh
# Adds the package to a separate program that says `must not panic`, and releases and runs that.
# The package's own proofs don't show that this works, since a caller's release makes its own.
set -eu

package=$PWD
station=$(mktemp -d)
trap 'rm -rf "$station"' EXIT
cd "$station"
stet new . tool empty
stet add "$package" station/beacon

# Releases the program on standard input, and checks what it prints when given the other arguments.
check() {
  expected=$1
  shift
  cat > src/main.stet
  stet release
  actual=$(out/main "$@")
  if [ "$actual" != "$expected" ]; then
    echo "expected '$expected', but got '$actual'" >&2
    exit 1
  fi
}

check 7 <<'END'
import station/beacon { Layout }

must not panic

fn main() {
  layout = Layout.parse("frame 1 byte\nlevel 0 8 unsigned 0 1")
  var record = layout.new_record(), packed = [u8(0)]
  layout.unpack([0x07], edit record)
  level = layout.index_of("level") else return
  layout.pack(level, record.raw[level], edit packed)
  Console.print("{Int(packed[0])}")
}
END
