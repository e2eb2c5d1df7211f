#!/bin/sh
# Runs README.md's commands, which are its indented lines, from top to bottom.
set -eu
. "$(dirname "$0")/harness.inc"
require ld.gold

begin README.md 0 ""
ln -s "$example" example
printed=$PWD/printed

# The program has already been built.
stet() { mkdir tmp && cp "$PROGRAM" "$3"; }

# A busy machine may need more than a second to start the helpers, so this waits for their IDs.
sleep() {
  helper_count=$((${helper_count:-0} + 3))
  for _ in $(seq 300); do
    started=$(grep -xE '[0-9]+' "$printed" || :)
    [ "$(echo $started | wc -w)" -lt $helper_count ] || return 0
    command sleep 0.1
  done

  fail "the helpers didn't start"
}

sed -n 's/^    //p' "$tests/../README.md" > commands
. ./commands >> "$printed" 2>&1
expect_no_text "$printed" warning

# These are the summaries that it prints: from `pages` and `plan`, and after relinking in each way.
grep '^Measured' "$printed" > summaries
[ "$(copies_in summaries | xargs)" = "33 33 6 9" ] || fail "it printed: $(cat "$printed")"

# The last plan has been applied, but its library hasn't been run.
cd ..
cp tmp/libplaced.so tmp/plan .
processes=3
start_helpers libplaced.so
measure pages
[ "$(copies_in out)" -le "$(estimate_in plan)" ] || fail "$(head -n 1 out)"
