#!/bin/sh
# Draws libraries, a third of them partly in C++, for each linker that's here. Their hints are right,
# so nothing else may be said to differ. And with no hints, every byte that really changed has to be
# in a row that `plan --compare` calls written. That has to hold too if all is first hinted constant,
# whether it's the right hints or comparing that takes that back.
set -eu
. "$(dirname "$0")/relinking.inc"
command -v c++ > /dev/null || { echo "it needs a C++ compiler" > "$SKIP_FILE"; exit 0; }

lld=$(find_lld)
for seed in ${SEEDS:-$(seq 7001 7020)}; do
  for linker in bfd gold ${lld:+lld}; do
    begin "seed $seed" 3 "-fuse-ld=$linker"
    [ $linker != lld ] || flags="-B$(dirname "$lld") $flags"
    flags="$flags $(awk -v seed="$seed" -v processes=3 -v objects=$((seed % 3 == 0)) \
      -v by_order="$([ $linker = bfd ] || echo 1)" -f "$tests/draw.awk")"
    load libold.so

    "$PROGRAM" hints libold.so --hints hints $chosen > drafted 2> notes || fail "$(cat notes)"
    [ ! -s drafted ] || fail "more was drafted than changes: $(cat drafted)"

    "$PROGRAM" plan libold.so --compare $chosen > plan 2> notes || fail "$(cat notes)"
    expect_all_writes_known

    echo 'constant *' > wrong
    cat wrong hints > right
    for options in "--hints right" "--hints wrong --compare"; do
      run plan $options
      mv out plan
      expect_all_writes_known
    done
  done
done
