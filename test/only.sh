#!/bin/sh
# Plans layouts for a library whose counters each start a page by chance, after an aligned buffer.
set -eu
. "$(dirname "$0")/harness.inc"
. "$tests/relinking.inc"

begin "counters after rings" 10 -fuse-ld=bfd
{
  for i in $(seq 10); do
    echo "char ring$i[8192] __attribute__((aligned(4096))) = {1}; int counter$i = 1;"
  done
  echo "long browse(void) {"
  for i in $(seq 10); do echo "counter$i++;"; done
  echo "return 0; }"
} > store.c

# Plans with these hints, after one that says what changes.
plan_with() {
  title="rings: $*"
  printf '%s\n' 'changes counter*' "$@" > hints
  plan
}

# Usage: expect_planned_alignment NAME BYTES. That has to be its ALIGN, and divide its NEW.
expect_planned_alignment() {
  row=$(grep -E "^  0x.* $1(,|\$)" plan) || fail "$1 isn't in the layout"
  echo "$row" | { read -r new _ _ alignment _ && [ "$alignment $((new % $2))" = "$2 0" ]; } ||
    fail "expected an alignment of $2, but got: $row"
}

expect_note() {
  [ "$(wc -l < notes)" = 1 ] && grep -q "by chance: $1\. .* only" notes ||
    fail "expected a note of $1, but got: $(cat notes)"
}

expect_no_note() { [ ! -s notes ] || fail "there was a note: $(cat notes)"; }

plan_with
expect_estimate plan 120 120
grep -q 'no layout is proposed' plan || fail "there's a layout"
expect_note 'counter1; counter2; counter3; counter4; counter5; and 5 more'

plan_with 'align counter* 4 only'
expect_no_note
[ "$(estimate_in plan)" -le 30 ] || fail "$(head -n 3 plan)"
for i in $(seq 10); do
  expect_planned_alignment "counter$i" 4
  expect_planned_alignment "ring$i" 4096
done
apply_script
expect_savings

plan_with 'align counter* 4 only' 'align counter3 64'
expect_planned_alignment counter3 64
plan_with 'align counter3 64' 'align counter* 4 only'
expect_planned_alignment counter3 64
apply_script
expect_savings
expect_aligned counter3 64

echo 'extern int first_hit __attribute__((alias("counter1")));' >> store.c
plan_with 'align counter* 4 only'
expect_planned_alignment counter1 4096
expect_note 'counter1, first_hit'
plan_with 'align counter* 4 only' 'align first_hit 4 only'
expect_planned_alignment counter1 4
expect_no_note
apply_script
expect_savings

# These hints are wrong, and leave the script with no sign of a buffer's alignment.
for value in 0 1; do
  begin "a wrong hint, for a buffer of ${value}s" 3 -fuse-ld=bfd
  {
    echo "char ring[8192] __attribute__((aligned(1 << 20))) = {$value};"
    for i in $(seq 10); do echo "int counter$i = $value; char prices$i[6000] = {$value};"; done
    echo "long browse(void) {"
    for i in $(seq 10); do echo "counter$i++;"; done
    echo "return 0; }"
  } > store.c
  printf 'changes counter*\nalign * 4 only\n' > hints
  plan
  expect_planned_alignment ring 4
  apply_script
  expect_aligned ring $((1 << 20))
done
