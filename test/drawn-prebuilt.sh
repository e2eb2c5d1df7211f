#!/bin/sh
# Draws libraries that also have a prebuilt object, whose one variable has no name. Wherever that
# falls, and even if it's taken for padding, there have to be the savings or a warning.
set -eu
. "$(dirname "$0")/harness.inc"
. "$tests/libraries.inc"
. "$tests/relinking.inc"

for seed in ${SEEDS:-$(seq 4001 4040)}; do
  begin "seed $seed" 1 -fuse-ld=bfd
  draw "$seed"
  write_prebuilt "int hits = $((seed % 2))"
  echo "a prebuilt object" >> obstacles

  # The object is linked before the drawn file, or after it.
  [ $((seed / 2 % 2)) = 0 ] && flags="$flags prebuilt.o" || inputs="$inputs prebuilt.o"
  plan
  apply_script
  expect_savings_or_warning
done
