#!/bin/sh
# Applies plans to chosen libraries, in the ways that README.md gives.
set -eu
. "$(dirname "$0")/relinking.inc"

copy_example() {
  cp "$example/store.c" .
  cp "$example/store.hints" hints
}

# Twenty counters that are each followed by a price list, and a cache that's written in 20 places.
write_store() {
  {
    for i in $(seq 20); do echo "int counter$i = 1; char prices$i[6000] = {1};"; done
    echo "char cache[1 << 20];"
    echo "long browse(void) {"
    for i in $(seq 20); do echo "counter$i++; cache[$i * 16384]++;"; done
    echo "return 0; }"
  } > store.c
  printf 'changes counter*\nchanges cache\n' > hints
}

begin "the example, hardened" 3 "-fuse-ld=bfd -Wl,-z,now"
copy_example
plan
expect_plan 33 6
apply_script
expect_savings
is_aligned action_sold 64 || fail "action_sold isn't aligned"

begin "the store, hardened" 10 "-fuse-ld=bfd -Wl,-z,now"
write_store
plan
expect_plan 420 220
apply_script
expect_savings
grep -qx '\.got r--p' after || fail "its table of addresses isn't read-only"
[ "$(grep -cE '^(counter[0-9]+|prices[0-9]+|cache) rw-p$' after)" = 41 ] || fail "it's read-only"

for hardening in "" -Wl,-z,norelro; do
  begin "the store" 10 "-fuse-ld=bfd $hardening"
  write_store
  plan
  apply_script
  expect_savings
  [ "$left" -le 220 ] || fail "$left copies are left"
done
