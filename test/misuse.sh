#!/bin/sh
# Checks that the compiler refuses each misuse of a chain, and for the right reason.
set -eu
mkdir -p tmp
program=tmp/misuse.stet
trap 'rm -f "$program"' EXIT

# Checks a program that reads a chain, and then does $1.
check() {
  cat > "$program" <<END
import rxbuf { Receiver }

fn main() {
  var receiver = Receiver.new()
  ann = receiver.open()
  _ = receiver.arrive(ann, "hello")
  chain = receiver.read(ann) else return
$1
}
END
  stet check "$program" 2>&1
}

refuses() {
  if report=$(check "$2"); then
    echo "this was accepted:"
    echo "$2"
    exit 1
  fi

  case "$report" in
    *"error: $1:"*) ;;
    *) echo "expected $1, but got: $report"; exit 1 ;;
  esac
}

check '  for bytes in receiver.slices(chain) { Console.print("{bytes.size}") }
  receiver.release(take chain)'

refuses not-finished '  Console.print("{chain.size()}")'

refuses use-after-move '  receiver.release(take chain)
  receiver.release(take chain)'

refuses borrow-conflict '  bytes = receiver.slices(chain).first() else panic("a chain has a slice")
  receiver.release(take chain)
  Console.print("{bytes.size}")'
