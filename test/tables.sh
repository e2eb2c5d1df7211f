#!/bin/sh
# Plans layouts for real libraries that have large tables, and relinks each as README.md says to.
set -eu
. "$(dirname "$0")/harness.inc"
. "$tests/libraries.inc"
. "$tests/relinking.inc"

# Usage: check TITLE TABLE_COUNT DECLARATOR STATEMENT MOST_COPIES. In the statement, t is a table.
check() {
  begin "$1" 10 -fuse-ld=bfd
  write_store "$(numbered "$2" "char table@$3;") static void touch(char *t) { $4 }" \
    "$(numbered "$2" 'touch(table@);')"
  echo 'changes table*' >> hints

  plan
  expect_text plan 'The layout below'
  [ "$(estimate_in plan)" -le "$5" ] || fail "$(head -n 3 plan)"
  apply_script
  expect_savings

  # Without --pid, it finds just the same helpers.
  run pages libnew.so
  expect_same relinked out
}

places() { echo "for (int i = 1; i <= $1; i++) t[i * 16384]++;"; }

check "a cache" 1 '[1 << 20]' "$(places 20)" 240

# Each write fills one of the table's pages, so here the order alone would leave 20 more of them.
load libold.so
offset=$(($(address_of ' B table1') % 4096))
check "whole pages" 1 '[1 << 20]' "for (int i = 1; i <= 20; i++)
  for (int j = 0; j < 4096; j++) t[i * 16384 - $offset + j]++;" 240

check "initial values" 1 '[1 << 20] = {1}' "$(places 20)" 250
check "several tables" 10 '[65576]' "$(places 2)" 240
check "full tables" 40 '[5000]' 't[0]++; t[2500]++; t[4999]++;' 520
