#!/bin/sh
# Draws libraries, a third of them partly in C++, and applies each one's plan by the order. The
# library has to run, be protected as it was, and keep the alignments in its source. Its variables
# have to be in the plan's order, unless there's an obstacle that README.md names.
set -eu
. "$(dirname "$0")/harness.inc"
. "$tests/libraries.inc"
. "$tests/relinking.inc"
require ld.gold c++

for seed in ${SEEDS:-$(seq 3001 3075)}; do
  begin "seed $seed" 3 -fuse-ld=gold
  plan_drawn "$seed" -v by_order=1 -v objects=$((seed % 3 == 0))
  apply_order
  expect_stated_alignments

  # Only a clash of names can be seen in a plan, so it's the only obstacle that has to be warned of.
  if [ -s warnings ]; then
    grep -qx 'same name' obstacles || fail "there was a warning: $(cat warnings)"
    expect_warning "can't tell apart"
  elif ! grep -qxE 'common|\.data' obstacles; then
    expect_order
  fi
done
