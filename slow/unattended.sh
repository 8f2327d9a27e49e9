#!/bin/sh
# Adds the package to a separate program that says `must not panic`, and releases and runs that.
# The package's own proofs don't show that this works, since a caller's release makes its own.
# Run it from the package's folder. With no cache, `stet add` takes over a minute to prove the claims.
set -eu

package=$PWD
station=$(mktemp -d)
trap 'rm -rf "$station"' EXIT
cd "$station"
stet new . tool empty
stet add "$package" station/beacon

# Releases the program on standard input, and checks what it prints when given the other arguments.
check() {
  expected=$1
  shift
  cat > src/main.stet
  stet release
  actual=$(out/main "$@")
  if [ "$actual" != "$expected" ]; then
    echo "expected '$expected', but got '$actual'" >&2
    exit 1
  fi
}

check 7 <<'END'
import station/beacon { Layout }

must not panic

fn main() {
  layout = Layout.parse("frame 1 byte\nlevel 0 8 unsigned 0 1")
  var record = layout.new_record(), packed = [u8(0)]
  layout.unpack([0x07], edit record)
  level = layout.index_of("level") else return
  layout.pack(level, record.raw[level], edit packed)
  Console.print("{Int(packed[0])}")
}
END

# This makes every call and prints every error, with input that the prover can't foresee.
check "0 0 7 128
0 0 7 128" "frame 1 byte
t 0 8 sign-magnitude 7 2 1" t 128 <<'END'
import station/beacon { Layout, Record, WrongFrameSize }

must not panic

fn receive(layout: Layout, index: Int, frame: [u8], edit record: Record) -> Int
    fails WrongFrameSize {
  require 0 <= index < layout.fields.size, record.raw.size == layout.fields.size
  claim never allocates
  claim never frees

  layout.unpack(frame, edit record)
  record.numbers[index]
}

fn report(layout: Layout, name: Str, frame: [u8]) {
  index = layout.index_of(name) else return
  var record = layout.new_record(), packed = List.filled(frame.size, u8(0))
  number = receive(layout, index, frame, edit record)
  layout.pack(index, record.raw[index], edit packed)
  bytes = packed.map(byte => "{Int(byte)}").join(" ")
  Console.print("{index} {number} {record.values[index]} {bytes}")
}

fn main() {
  args = Env.args().map(arg => arg.utf8_lossy())
  [text, name, ..] = args else return
  frame = args[2..].filter_map(arg => u8.of(try arg.to_int()))
  {
    layout = Layout.parse(text)
    report(layout, name, frame)
    report(Layout(layout.frame_size, layout.fields), name, frame)
  } catch e {
    Console.print("{e}")
  }
}
END
