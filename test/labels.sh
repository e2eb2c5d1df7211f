#!/bin/sh
# Checks the names that real libraries' variables are given.
set -eu
. "$(dirname "$0")/harness.inc"
. "$tests/libraries.inc"
require ld.gold

begin "a stripped library has lost the names of its static variables" 1 -s
write_example
load libold.so
measure pages
expect_text notes 'is stripped'
expect_text out racing_sold

begin "one that has only lost its debugging information still has them" 1 ""
write_example
build libold.so
strip -g libold.so
start_helpers libold.so
measure pages
expect_text out racing_views
expect_no_text notes 'is stripped'

begin "a hidden variable isn't the C runtime's, though gold lists it there" 1 -fuse-ld=gold
write_example
load libold.so -Dstatic='__attribute__((visibility("hidden")))' store.c
measure pages
expect_text out '  racing_views'

# However a library hides its variables, none is put down to a file that doesn't define it, and
# each static one has its file.
echo '{ global: browse; local: *; };' > exports
for linker in bfd gold; do
  for hiding in "" -fvisibility=hidden -Wl,--version-script=exports \
    "-fvisibility=hidden -nostartfiles"; do
    begin "labels" 1 "-fuse-ld=$linker $hiding"
    for file in a b; do
      echo "static int ${file}_static = 1; int ${file}_global = 1, completed_by_$file;" > $file.c
      echo "int use_$file(void) { return ${file}_static++ + ${file}_global++; }" >> $file.c
    done

    echo 'int use_a(void), use_b(void); __attribute__((visibility("default")))
      long browse(void) { return use_a() + use_b(); }' >> b.c
    load libold.so
    measure pages
    awk '$1 ~ /^0x/ && $NF ~ /:/ { print $NF }' out > labels
    [ "$(grep -cxE 'a\.c:a_static|b\.c:b_static' labels)" = 2 ] || fail "a static one has no file"
    right='([ab])\.c:(\1_.*|completed_by_\1)|crtstuff\.c:completed\.[0-9]+'
    if grep -vxE "$right" labels > wrong; then fail "these have the wrong file:" $(cat wrong); fi
  done
done
