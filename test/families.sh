#!/bin/sh
# Measures families of forked helpers that have loaded the library in example/.
set -eu
. "$(dirname "$0")/harness.inc"
if [ "$(cat /proc/sys/kernel/randomize_va_space)" = 0 ] || ! setarch -R true; then
  skip "addresses to be random, and setarch to turn that off"
fi

begin families 0 -fuse-ld=bfd
build libstore.so "$example/store.c"

# Usage: plan_for FAMILIES WORKERS WHEN [LAUNCHER]
plan_for() {
  stop
  title="families: $*"
  for _ in $(seq "$1"); do start_family libstore.so "$2" "$3" "${4:-}"; done
  measure plan --hints "$example/store.hints"
}

plan_for 3 1 before
expect_text out 'Measured 6 processes: 21 private copies of 7 pages, costing 84 KiB.'
expect_text out 'about 6 copies'
expect_text notes 'a copy that forked processes still share is counted once'
expect_text notes "didn't count 24 mappings of a .bss page"

plan_for 10 1 before
expect_text out ': 70 private copies'
expect_text out 'about 20 copies'

plan_for 3 1 before "setarch -R"
expect_text out 'Measured 6 processes: 7 private copies'

plan_for 1 9 after
expect_text out ': 101 private copies'

plan_for 2 9 after
expect_text out ': 202 private copies'
