#!/bin/sh
# Does what drawn.sh does, wherever the script's flag is, with libraries that check that each of
# their variables is on the right side of _edata, __bss_start and _end.
set -eu
. "$(dirname "$0")/harness.inc"
. "$tests/libraries.inc"
. "$tests/relinking.inc"

echo 'char other_zeros[100];' | cc -c -fPIC -fdata-sections -x c -o zeros.o -
flag=-Wl,-T,layout.ld
for seed in ${SEEDS:-$(seq 8001 8020)}; do
  begin "seed $seed" 1 -fuse-ld=bfd
  inputs="$inputs zeros.o"
  [ $((seed % 2)) = 0 ] && visibility=hidden || visibility=default
  plan_drawn "$seed" -v marks=$visibility
  for linked in "$flag ./*.c zeros.o" "zeros.o $flag ./*.c" "./*.c zeros.o $flag"; do
    title="seed $seed, linking $linked"
    check_script $linked
  done
done
