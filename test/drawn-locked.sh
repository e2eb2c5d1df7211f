#!/bin/sh
# Draws libraries whose helpers may lock some or all of their memory. A note has to count those that
# lock any of the data, and the others have to give all of the savings by themselves.
set -eu
. "$(dirname "$0")/harness.inc"
. "$tests/libraries.inc"
. "$tests/relinking.inc"
require_locking

# Prints the copies of the helpers that the file `locked` doesn't list.
copies_of_unlocked() {
  unlocked=$(echo $chosen | sed 's/--pid //g' | tr ' ' '\n' |
    awk 'FILENAME == "locked" { skip[$1]; next } !(FNR in skip) { print "--pid", $1 }' locked -)
  [ -n "$unlocked" ] || { echo 0; return; }
  run pages "$library" $unlocked
  copies_in out
}

for seed in ${SEEDS:-$(seq 9001 9030)}; do
  begin "seed $seed" 3 -fuse-ld=bfd
  plan_drawn "$seed" -v locks=1
  expect_locked "$(grep -c . locked || :)"
  before=$(copies_of_unlocked)
  apply_script
  after=$(copies_of_unlocked)
  expect_savings_or_warning $((before - after))
done
