#!/bin/sh
# Puts other memory over drawn pages of libraries from each linker. If some of the code and some of
# the rest are left, a helper has to be measured, with just the copies of its own pages. With less,
# that or the reason will do. A process that has only mapped the file is never measured.
set -eu
. "$(dirname "$0")/relinking.inc"
cc -o overlay "$tests/overlay.c" -ldl

# Usage: measure SEED [map]. It sets $code to the exit code.
measure() {
  stop
  ./overlay ./libold.so "$@" > ready &
  started=$!
  read -r pid copies is_overlaid code_left rest_left < ready || fail "a helper died"
  code=0
  "$PROGRAM" pages libold.so --pid "$pid" > out 2> notes || code=$?
}

lld=$(find_lld)
for seed in ${SEEDS:-$(seq 10001 10008)}; do
  for linker in bfd gold ${lld:+lld}; do
    begin "seed $seed" 1 "-fuse-ld=$linker"
    [ $linker != lld ] || flags="-B$(dirname "$lld") $flags"
    flags="$flags $(awk -v seed="$seed" -v processes=1 \
      -v by_order="$([ $linker = bfd ] || echo 1)" -f "$tests/draw.awk")"
    [ $((seed % 4)) != 0 ] || echo 'int hits = 1; void browse(void) { hits++; }' > drawn.c
    load libold.so

    for way in $(seq $((seed * 10)) $((seed * 10 + 9))); do
      title="seed $seed, overlaid by $way"
      measure "$way"
      if [ $code = 0 ]; then
        [ "$(copies_in out)" = "$copies" ] || fail "it has $copies copies: $(head -n 1 out)"
        [ "$(grep -c 'other memory' notes)" = "$is_overlaid" ] || fail "the notes: $(cat notes)"
      elif [ $((code_left * rest_left)) != 0 ]; then
        fail "$(cat notes)"
      elif [ $((code_left + rest_left)) != 0 ]; then
        expect_text notes 'too little of it is left'
      fi

      title="seed $seed, mapped by $way"
      measure "$way" map
      [ $code = 1 ] || fail "$(head -n 1 out)"
    done
  done
done
