#!/bin/sh
# Draws libraries and flags, and applies each one's plan by the script. Whatever the plan says, the
# library has to run, and all that's in it has to be just as writable as it was. It also
# has to give the savings, unless there's an obstacle that README.md names, and a warning of it.
# And each variable that a script can place has to get the alignment that a hint states.
set -eu
. "$(dirname "$0")/relinking.inc"

for seed in ${SEEDS:-$(seq 150)}; do
  begin "seed $seed" 1 -fuse-ld=bfd
  flags="$flags $(awk -v seed="$seed" -f "$(dirname "$0")/draw.awk")"
  plan
  apply_script
  if [ -s obstacles ] && [ -s warnings ]; then expect_warning ""; else expect_savings; fi

  [ "$estimate" -lt "$measured" ] || continue
  while read -r kind name bytes; do
    [ "$kind" != align ] || is_aligned "$name" "$bytes" || fail "$name isn't aligned to $bytes"
  done < hints
done
