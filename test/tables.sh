#!/bin/sh
# Plans layouts for real libraries that have large tables, and relinks each as README.md says to.
set -eu

example=$(dirname "$0")/../example
if ! command -v cc > /dev/null || ! command -v ld.bfd > /dev/null ||
  [ "$(getconf PAGESIZE)" != 4096 ]; then
  echo "it needs a C compiler, GNU ld and pages of 4 KiB" > "$SKIP_FILE"
  exit 0
fi

cc -o helper "$example/helper.c" -ldl
printf 'changes counter*\nchanges table*\n' > hints
started=
trap 'kill $started 2> /dev/null || :' EXIT
mkfifo ready

# Builds a library from store.c, with any other flags that follow its name, and starts ten helpers.
load() {
  cc -shared -fPIC -fdata-sections -fuse-ld=bfd store.c -o "$@"
  for _ in $(seq 10); do
    ./helper "./$1" 60 > ready &
    started="$started $!"
    read -r _ < ready
  done
}

# The library has 20 counters that are each followed by a price list, and then some tables.
# Usage: check NAME TABLE_COUNT DECLARATOR STATEMENT MOST_COPIES. In the statement, t is a table.
check() {
  {
    for i in $(seq 20); do echo "int counter$i = 1; char prices$i[6000] = {1};"; done
    for i in $(seq "$2"); do echo "char table$i$3;"; done
    echo "static void touch(char *t) { $4 }"
    echo "long browse(void) {"
    for i in $(seq 20); do echo "counter$i++;"; done
    for i in $(seq "$2"); do echo "touch(table$i);"; done
    echo "return 0; }"
  } > store.c

  load "lib$1.so"
  "$PROGRAM" plan "lib$1.so" --hints hints > plan
  estimate=$(sed -n 's/.* about \([0-9]*\) cop.*/\1/p' plan)
  [ -n "$estimate" ] || { echo "$1: there's no layout: $(cat plan)"; exit 1; }

  awk -f "$example/linker-script.awk" plan > layout.ld
  load "lib$1-regrouped.so" -Wl,-T,layout.ld
  "$PROGRAM" pages "lib$1-regrouped.so" > pages
  after=$(sed -n 's/^Measured 10 processes: \([0-9]*\) private cop.*/\1/p' pages)
  echo "$1: $(head -n 1 plan) $estimate estimated, $after after"
  [ "$estimate" -le "$5" ]
  [ "$after" -le "$estimate" ]

  kill $started
  started=
}

places() { echo "for (int i = 1; i <= $1; i++) t[i * 16384]++;"; }

check cache 1 '[1 << 20]' "$(places 20)" 240
check initialized 1 '[1 << 20] = {1}' "$(places 20)" 250
check several 10 '[65576]' "$(places 2)" 240
check full 40 '[5000]' 't[0]++; t[2500]++; t[4999]++;' 520

# Each write fills one of the table's pages, so here the order alone would leave 20 more of them.
start=$(nm libcache.so | awk '$3 == "table1" { print "0x" $1 }')
check whole-pages 1 '[1 << 20]' "for (int i = 1; i <= 20; i++)
  for (int j = 0; j < 4096; j++) t[i * 16384 - $((start % 4096)) + j]++;" 240
