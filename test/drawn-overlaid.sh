#!/bin/sh
# Puts other memory over drawn pages of libraries from each linker. If some of the code and some of
# the rest are left, a helper has to be measured, with just the copies of its own pages. With less,
# that or the reason will do. A process that has only mapped the file is never measured.
set -eu
. "$(dirname "$0")/harness.inc"
. "$tests/libraries.inc"
require ld.gold
cc -o overlay "$tests/overlay.c" -ldl

# Usage: check_overlaid SEED
check_overlaid() {
  stop
  start ./overlay ./libold.so "$1"
  set -- $said
  copies=$1 is_overlaid=$2 code_left=$3 rest_left=$4
  if try pages libold.so $chosen; then
    [ "$(copies_in out)" = "$copies" ] || fail "it has $copies copies: $(head -n 1 out)"
    [ "$(grep -c 'other memory' notes)" = "$is_overlaid" ] || fail "the notes: $(cat notes)"
  elif [ $((code_left * rest_left)) != 0 ]; then
    fail "$(cat notes)"
  elif [ $((code_left + rest_left)) != 0 ]; then
    expect_text notes 'too little of it is left'
  fi
}

# Usage: check_mapped SEED
check_mapped() {
  stop
  start ./overlay ./libold.so "$1" map
  expect_exit 1 pages libold.so $chosen
}

lld=$(lld_flags)
for seed in ${SEEDS:-$(seq 10001 10008)}; do
  for linker in -fuse-ld=bfd -fuse-ld=gold ${lld:+"$lld"}; do
    begin "seed $seed" 1 "$linker"
    draw "$seed" -v by_order="$([ "$linker" = -fuse-ld=bfd ] || echo 1)"
    [ $((seed % 4)) != 0 ] || echo 'int hits = 1; void browse(void) { hits++; }' > drawn.c
    load libold.so

    for way in $(seq $((seed * 10)) $((seed * 10 + 9))); do
      title="seed $seed, overlaid by $way"
      check_overlaid "$way"
      title="seed $seed, mapped by $way"
      check_mapped "$way"
    done
  done
done
