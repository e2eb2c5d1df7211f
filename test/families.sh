#!/bin/sh
# Measures families of forked helpers that have loaded the library in example/.
set -eu
. "$(dirname "$0")/relinking.inc"
if [ "$(cat /proc/sys/kernel/randomize_va_space)" = 0 ] || ! setarch -R true; then
  echo "it needs addresses to be random, and setarch to turn that off" > "$SKIP_FILE"
  exit 0
fi

cc -o family "$tests/family.c" -ldl
flags=-fuse-ld=bfd
cc -shared -fPIC -fdata-sections $flags -o libstore.so "$example/store.c"

# Usage: measure FAMILIES WORKERS WHEN [LAUNCHER]. It leaves the output in `plan` and `notes`.
measure() {
  stop
  title="families: $*" chosen=
  for _ in $(seq "$1"); do
    ${4:-} ./family ./libstore.so "$2" "$3" > ready &
    started="$started $!"
    read -r options < ready || fail "a helper died"
    chosen="$chosen $options"
  done

  "$PROGRAM" plan libstore.so --hints "$example/store.hints" $chosen > plan 2> notes ||
    fail "$(cat notes)"
}

measure 3 1 before
expect_text plan 'Measured 6 processes: 21 private copies of 7 pages, costing 84 KiB.'
expect_text plan 'about 6 copies'
expect_text notes 'a copy that forked processes still share is counted once'
expect_text notes "didn't count 24 mappings of a .bss page"

measure 10 1 before
expect_text plan ': 70 private copies'
expect_text plan 'about 20 copies'

measure 3 1 before "setarch -R"
expect_text plan 'Measured 6 processes: 7 private copies'

measure 1 9 after
expect_text plan ': 101 private copies'

measure 2 9 after
expect_text plan ': 202 private copies'
