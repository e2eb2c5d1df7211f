#!/bin/sh
# Draws libraries whose helpers may lock some or all of their memory. A note has to count those that
# lock any of the data, and the others have to give all of the savings by themselves.
set -eu
. "$(dirname "$0")/relinking.inc"
require_locking

# Usage: copies_of_unlocked LIBRARY
copies_of_unlocked() {
  unlocked=$(echo $chosen | sed 's/--pid //g' | tr ' ' '\n' |
    awk 'FILENAME == "locked" { skip[$1]; next } !(FNR in skip) { print "--pid", $1 }' locked -)
  [ -n "$unlocked" ] || { echo 0; return; }
  "$PROGRAM" pages "$1" $unlocked > pages 2> notes || fail "$(cat notes)" >&2
  copies_in pages
}

for seed in ${SEEDS:-$(seq 9001 9030)}; do
  begin "seed $seed" 3 -fuse-ld=bfd
  draw -v locks=1
  mv notes plan_notes
  estimate=$((estimate - measured + $(copies_of_unlocked libold.so)))
  apply_script
  left=$(copies_of_unlocked libnew.so)
  if [ -s obstacles ] && [ -s warnings ]; then expect_warning ""; else expect_savings; fi
  mv plan_notes notes
  expect_locked "$(grep -c . locked || :)"
done
