#!/bin/sh
# Checks which pages count as copies, in real processes.
set -eu
. "$(dirname "$0")/harness.inc"
. "$tests/libraries.inc"
require ld.gold

# Usage: smaps_of_library FIELD. Prints that field for each of the last helper's mappings of it.
smaps_of_library() {
  awk -v field="^($1):" '/^[0-9a-f]+-/ { ours = /\/libcounted\.so$/ } ours && $0 ~ field' \
    "/proc/$pid/smaps"
}

# The count agrees with the kernel's own, for each way that a linker lays out a library. smaps counts
# by mapping, and the one for .bss can be merged with a neighbor, so its pages are added by hand:
# one for each of the five counters there, but the first, which is on the last page of the file.
for layout in -fuse-ld=bfd -fuse-ld=gold -Wl,-z,norelro -Wl,-z,now -Wl,-z,max-page-size=65536; do
  begin "the kernel's count" 1 $layout
  write_example
  load libcounted.so

  # Measuring mustn't bring in or copy any page of the library.
  smaps_of_library 'Rss|Anonymous' > untouched
  run pages libcounted.so --hints hints
  smaps_of_library 'Rss|Anonymous' | expect_same untouched -

  kernel_kib=$(smaps_of_library Anonymous | awk '{ n += $2 } END { print n }')
  expect_text out "costing $((kernel_kib + 4 * 4)) KiB"
  [ "$(grep -c " changes " out)" = 10 ] || fail "a counter isn't listed"
done

# A parent and its child share what was copied before the fork, and pages that are only read are
# free.
begin "a fork" 0 ""
cat > forker.c <<'C'
#include <stdio.h>
#include <unistd.h>
#define PAGE(name, value) volatile char name[4096] __attribute__((aligned(4096))) = {value}
PAGE(before_fork, 1); PAGE(after_fork, 1); PAGE(only_read, 1); PAGE(zeros_read, 0); PAGE(zeros_set, 0);
int main(void) {
  before_fork[0] = only_read[0] + zeros_read[0];
  int done[2];
  char byte;
  if (pipe(done)) return 1;
  int child = fork();
  after_fork[0] = zeros_set[0] = 2;
  if (child == 0) return write(done[1], "", 1) != 1 || sleep(60);
  if (read(done[0], &byte, 1) != 1) return 1;
  printf("%d\n", child);
  fflush(stdout);
  sleep(60);
}
C
cc -o forker forker.c
start ./forker
run pages forker
awk '/^Page/ { copies = $3 } $2 == 4096 && $NF ~ /_/ { print $NF, copies }' out | sort > found
printf 'after_fork 2\nbefore_fork 1\nzeros_set 2\n' | expect_same - found

# Four pages of code each hold an address, so the loader copies them. That's only noted.
begin "text relocations" 1 "-fuse-ld=bfd -Wl,-z,notext"
cat > text.c <<'C'
int counter = 1;
long browse(void) { return counter++; }
__asm__(".text; .rept 4; .balign 4096; .dc.a counter; .endr");
C
echo 'changes counter' > hints
load libtext.so
for command in pages plan; do
  run $command libtext.so --hints hints
  expect_text out ': 2 private copies'
  expect_text notes \
    "the library has text relocations, and the copies that they cause aren't counted"
done

begin "text relocations that were only allowed" 1 -Wl,-z,notext
write_example
load libnotext.so
for command in pages plan; do
  run $command libnotext.so --hints hints
  expect_no_text notes 'text relocations'
done
