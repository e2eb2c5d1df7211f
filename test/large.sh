#!/bin/sh
# Measures 50 processes that have loaded a library with 200,000 variables, in 45 MB of data,
# and a cache of 64 MiB.
set -eu
. "$(dirname "$0")/harness.inc"

begin "a large library" 50 -fno-data-sections

# Every 200th variable changes, and the cache is written in 32 places.
awk 'BEGIN {
  for (i = 0; i < 200000; i++) {
    printf "%s v%d[%d]%s;\n", i % 3 ? "int" : "char", i, i % 200 ? 1 + i % 149 : 1, i % 7 ? "" : " = {1}"
  }
  print "char v200000[1 << 26];"
  print "void browse(void) {"
  print "for (int i = 0; i < 32; i++) v200000[(i << 21) + 16384]++;"
  print "changes v200000" > "hints"
  for (i = 0; i < 200000; i += 200) { print "v" i "[0]++;"; print "changes v" i > "hints" }
  print "}"
}' > large.c
load liblarge.so

timeout 60 "$PROGRAM" pages liblarge.so --hints hints > pages
grep -q '^Measured 50 processes' pages
[ "$(grep ' changes ' pages | grep -cv ' v200000$')" = 1000 ]
[ "$(grep -c ' changes .* v200000$' pages)" = 32 ]

timeout 60 "$PROGRAM" plan liblarge.so --hints hints > plan
head -n 3 plan
grep -q 'saving .* (9[0-9]%)' plan

# Calling all the others constant changes nothing, since the hints explain every page.
{ echo 'constant *'; cat hints; } > all_hinted
timeout 60 "$PROGRAM" plan liblarge.so --hints all_hinted | cmp plan -

# Comparing finds just the variables that the hints name.
timeout 120 "$PROGRAM" hints liblarge.so > drafted
sed 's/$/  # differs in 50 of 50 processes/' hints | sort > expected
sort drafted | diff expected -

# The printed layout has each of readelf's variables once, with its size, aligned and in order.
readelf -W --sym-base=10 --dyn-syms liblarge.so | awk '$4 == "OBJECT" { print $8, $3 }' | sort > expected
awk '$NF ~ /^v[0-9]+$/ { print $NF, $3 }' plan | sort | diff expected -
grep '^  0x' plan | {
  end=0
  while read -r new _ size alignment _; do
    [ $((new)) -ge $end ] && [ $((new % alignment)) = 0 ] || { echo "$new is misplaced"; exit 1; }
    end=$((new + size))
  done
}
