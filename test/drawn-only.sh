#!/bin/sh
# Draws libraries that have aligned buffers and `only` hints, and applies each one's plan. Right
# hints have to do as well as any others. Wrong ones may lose the savings, but never an alignment
# that the source gives.
set -eu
. "$(dirname "$0")/harness.inc"
. "$tests/libraries.inc"
. "$tests/relinking.inc"
require ld.gold

expect_source_alignments() {
  while read -r name bytes; do expect_aligned "$name" "$bytes"; done < in_source
}

for seed in ${SEEDS:-$(seq 6001 6020)}; do
  begin "seed $seed, right" 2 -fuse-ld=bfd
  plan_drawn "$seed" -v only=right
  check_script
  expect_source_alignments

  begin "seed $seed, wrong" 2 -fuse-ld=bfd
  plan_drawn "$seed" -v only=wrong
  echo "wrong hints" >> obstacles
  apply_script
  expect_source_alignments
  expect_savings_or_warning

  begin "seed $seed, wrong, by the order" 2 -fuse-ld=gold
  plan_drawn "$seed" -v only=wrong -v by_order=1
  apply_order
  expect_source_alignments
done
