#!/bin/sh
# Draws libraries, a third of them partly in C++, for each linker that's here. Their hints are right,
# so nothing else may be said to differ. And with no hints, every byte that really changed has to be
# in a row that `plan --compare` calls written. That has to hold too if all is first hinted constant,
# whether it's the right hints or comparing that takes that back.
set -eu
. "$(dirname "$0")/harness.inc"
. "$tests/libraries.inc"
require ld.gold c++

lld=$(lld_flags)
for seed in ${SEEDS:-$(seq 7001 7020)}; do
  for linker in -fuse-ld=bfd -fuse-ld=gold ${lld:+"$lld"}; do
    begin "seed $seed" 3 "$linker"
    draw "$seed" -v objects=$((seed % 3 == 0)) \
      -v by_order="$([ "$linker" = -fuse-ld=bfd ] || echo 1)"
    load libold.so

    measure hints --hints hints
    [ ! -s out ] || fail "more was drafted than changes: $(cat out)"

    echo 'constant *' > wrong
    cat wrong hints > right
    for options in --compare "--hints right" "--hints wrong --compare"; do
      measure plan $options
      expect_all_writes_known out
    done
  done
done
