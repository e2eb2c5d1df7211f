#!/bin/sh
# Does what drawn.sh does, wherever the script's flag is, with libraries that check that each of
# their variables is on the right side of _edata, __bss_start and _end.
set -eu
. "$(dirname "$0")/relinking.inc"

echo 'char other_zeros[100];' | cc -c -fPIC -fdata-sections -x c -o zeros.o -
for seed in ${SEEDS:-$(seq 8001 8020)}; do
  begin "seed $seed" 1 -fuse-ld=bfd
  last_object=zeros.o
  [ $((seed % 2)) = 0 ] && visibility=hidden || visibility=default
  draw -v marks=$visibility
  for position in first between last; do
    title="seed $seed, with the flag $position"
    check_script
  done
done
