#!/bin/sh
# Plans for three helpers that may lock their memory, which has the kernel copy it.
set -eu
. "$(dirname "$0")/harness.inc"
. "$tests/libraries.inc"
. "$tests/relinking.inc"
require_locking

# Usage: write_counters STATEMENT [DECLARATION]. Each helper runs the statement before it counts.
write_counters() {
  cat > store.c <<C
#include <stdlib.h>
#include <sys/mman.h>
$(numbered 40 'int count@ = 1; char table@[3000] = {1};')
${2:-}
void browse(void) { $1; $(numbered 40 'count@++;') }
C
  echo 'changes count*' > hints
}

in_first_helper='if (atoi(getenv("ROLE")) == 1)'

# Usage: check STATEMENT LOCKED ESTIMATE
check() {
  begin "$1" 3 -fuse-ld=bfd
  write_counters "$1"
  plan
  expect_estimate plan 93 "$3"
  expect_locked "$2"
  for command in pages hints; do
    measure $command
    expect_locked "$2"
  done
}

check 'mlockall(MCL_CURRENT)' 3 93
expect_text plan 'no layout is proposed'

check "$in_first_helper mlockall(MCL_CURRENT)" 1 37
apply_script
expect_savings

check 'mlock(malloc(64), 64)' 0 9
check 'mlock(browse, 1)' 0 9

# Usage: plan_overlaid STATEMENT. One helper maps other memory over `ring`, and then runs that.
plan_overlaid() {
  begin "other memory, and then $1" 3 -fuse-ld=bfd
  overlay='mmap(ring, 4096, PROT_READ | PROT_WRITE, MAP_SHARED | MAP_ANONYMOUS | MAP_FIXED, -1, 0)'
  write_counters "$in_first_helper { $overlay; $1; }" \
    'char ring[4096] __attribute__((aligned(4096)));'
  plan
  head -n 1 notes > first_note
  expect_text first_note 'note: 1 process has other memory'
}

plan_overlaid 'mlockall(MCL_CURRENT)'
expect_estimate plan 94 38
expect_locked 1

plan_overlaid 'mlock(ring, 4096)'
expect_estimate plan 93 9
expect_locked 0

# A page that only the locked helper has copied makes `key` written, but has no say in the order.
begin "a locked variable that nobody writes" 3 -fuse-ld=bfd
cat > store.c <<C
#include <stdlib.h>
#include <sys/mman.h>
int hits1 = 1; char a[8192] = {1}; int hits2 = 1; char b[8192] = {1}; int hits3 = 1;
char c[8192] = {1}; char key[4096] __attribute__((aligned(4096))) = {1}; char d[8192] = {1};
void browse(void) { hits1++; hits2++; hits3++; $in_first_helper mlock(key, 4096); }
C
printf 'changes hits*\nalign hits* 4 only\n' > hints
plan
expect_estimate plan 16 12
expect_text plan 'No hint or relocation explains 1 page,'
expect_rows written key
expect_rows quiet a b c d
expect_sequence 'key ([a-d] ){4}.*hits. .*hits. .*hits.'
apply_script
expect_text relinked ': 10 private copies'
