#!/bin/sh
# Plans for three helpers that may lock their memory, which has the kernel copy it.
set -eu
. "$(dirname "$0")/harness.inc"
. "$tests/relinking.inc"
require_locking

# Usage: check STATEMENT LOCKED ESTIMATE. Each helper runs the statement before it counts.
check() {
  begin "$1" 3 -fuse-ld=bfd
  {
    printf '#include <stdlib.h>\n#include <sys/mman.h>\n'
    for i in $(seq 40); do echo "int count$i = 1; char table$i[3000] = {1};"; done
    echo "void browse(void) { $1;"
    for i in $(seq 40); do echo "count$i++;"; done
    echo "}"
  } > store.c
  echo 'changes count*' > hints

  plan
  expect_estimate plan 93 "$3"
  expect_locked "$2"
  for command in pages hints; do
    measure $command
    expect_locked "$2"
  done
}

check 'mlockall(MCL_CURRENT)' 3 93
expect_text plan 'no layout is proposed'

check 'if (atoi(getenv("ROLE")) == 1) mlockall(MCL_CURRENT)' 1 37
apply_script
expect_savings

check 'mlock(malloc(64), 64)' 0 9
check 'mlock(browse, 1)' 0 9
