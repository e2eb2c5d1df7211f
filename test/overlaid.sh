#!/bin/sh
# Measures helpers that have put other memory in place of some of the library's.
set -eu
. "$(dirname "$0")/harness.inc"

# Usage: expect_pages SUMMARY OVERLAID
expect_pages() {
  measure pages
  expect_text out "Measured $1"
  expect_text notes "note: $2 other memory in place of"
}

for write in "" "ring[7] = 1;"; do
  begin "shared memory over .bss: $write" 3 -fuse-ld=bfd
  cat > store.c <<C
#include <stdlib.h>
#include <sys/mman.h>
int counter = 1; char ring[4096] __attribute__((aligned(4096)));
void browse(void) {
  counter++;
  if (atoi(getenv("ROLE")) == 1) return;
  mmap(ring, 4096, PROT_READ | PROT_WRITE, MAP_SHARED | MAP_ANONYMOUS | MAP_FIXED, -1, 0);
  $write
}
C
  load libold.so
  expect_pages "3 processes: 6 private copies of 2 pages" "2 processes have"
  measure hints
  echo 'changes counter  # differs in 3 of 3 processes' | expect_same - out
  chosen="--pid $pid"
  expect_pages "1 process: 2 private copies" "1 process has"
done

begin "private memory over .data" 3 -fuse-ld=bfd
cat > store.c <<'C'
#define _GNU_SOURCE
#include <string.h>
#include <sys/mman.h>
int counter = 1; char hot[8192] __attribute__((aligned(4096))) = {1};
void browse(void) {
  counter++;
  void *moved = mmap(0, 8192, PROT_READ | PROT_WRITE, MAP_PRIVATE | MAP_ANONYMOUS, -1, 0);
  mremap(memcpy(moved, hot, 8192), 8192, 8192, MREMAP_MAYMOVE | MREMAP_FIXED, hot);
}
C
load libold.so
expect_pages "3 processes: 9 private copies of 3 pages" "3 processes have"
if grep -w hot out; then fail "it's listed"; fi

title="a process that has only mapped the file"
cc -x c -o mapper - <<'C'
#include <fcntl.h>
#include <stdio.h>
#include <sys/mman.h>
#include <unistd.h>
int main(void) {
  int file = open("libold.so", O_RDONLY);
  long size = lseek(file, 0, SEEK_END);
  char *bytes = mmap(0, size, PROT_READ | PROT_WRITE, MAP_PRIVATE, file, 0);
  for (long at = 0; at < size; at += 4096) bytes[at]++;
  printf("%d\n", getpid());
  fflush(stdout);
  sleep(60);
}
C
start ./mapper
chosen=
expect_pages "3 processes: 9 private copies of 3 pages" "3 processes have"
expect_no_text notes "process $pid"
expect_exit 1 pages libold.so --pid "$pid"
expect_text notes "hasn't loaded the library"
