#!/bin/sh
# Checks which real processes are found to have loaded a file, and that each counts once.
set -eu
. "$(dirname "$0")/harness.inc"
. "$tests/libraries.inc"

begin "a link leads to the same file" 1 ""
write_example
load libstore.so
ln -s libstore.so link.so
run pages link.so $chosen

title="a rebuild is another file"
rm libstore.so
build libstore.so
expect_exit 1 pages libstore.so $chosen
expect_text notes 'an older copy'

# A process counts once, whichever of its threads are named, and even if its first has ended.
begin "threads" 0 ""
cat > threads.c <<'C'
#include <pthread.h>
#include <stdio.h>
#include <unistd.h>
static void *work(void *first) {
  if (first) pthread_join((pthread_t)first, NULL);
  usleep(200000);  // The kernel wakes a joiner just before it takes the thread's memory away.
  printf("%d\n", getpid());
  fflush(stdout);
  sleep(60);
  return NULL;
}
int main(int argc, char **argv) {
  pthread_t second;
  pthread_create(&second, NULL, work, argc > 1 ? (void *)pthread_self() : NULL);
  if (argc > 1) pthread_exit(NULL);
  sleep(60);
}
C
cc -pthread -o threads threads.c
start ./threads
run pages threads $(ls "/proc/$pid/task" | sed 's/^/--pid /')
expect_text out 'Measured 1 process:'
start ./threads first-ends
run pages threads
expect_text out 'Measured 2 processes:'

begin "a library that has made all of its data read-only" 1 ""
cat > sealed.c <<'C'
#include <sys/mman.h>
int setting = 1;
long browse(void) {
  setting++;
  return mprotect((void *)((long)&setting & -4096), 4096, PROT_READ);
}
C
load libsealed.so
run pages libsealed.so
expect_text out setting

begin "a library below the address that it was linked for" 1 -Wl,-Ttext-segment=0x7ffffffff000
write_example
load libhigh.so
run pages libhigh.so
expect_text out racing_views

begin "a process that has loaded the library twice" 0 -fuse-ld=bfd
write_plain_example
build libtwice.so
cc -x c -o twice - -ldl <<'C'
#define _GNU_SOURCE
#include <dlfcn.h>
#include <stdio.h>
#include <unistd.h>
int main(void) {
  for (int i = 0; i < 2; i++) {
    ((long (*)(void))dlsym(dlmopen(LM_ID_NEWLM, "./libtwice.so", RTLD_NOW), "browse"))();
  }
  printf("%d\n", getpid());
  fflush(stdout);
  sleep(60);
}
C
start ./twice
run plan libtwice.so --hints hints
expect_text out 'Measured 1 process: 22 private copies of 11 pages'
expect_estimate out 22 4
run hints libtwice.so
[ "$(wc -l < out) $(grep -c '^changes .* differs in 1 of 1 process$' out)" = "10 10" ] ||
  fail "the draft is wrong: $(cat out)"

begin "a process that has unloaded the library" 2 -fuse-ld=bfd
write_plain_example
load libclosed.so
sed 's/^  browse();/& dlclose(library);/' "$example/helper.c" | cc -x c -o closer - -ldl
start ./closer ./libclosed.so 60
expect_exit 1 pages libclosed.so --pid "$pid"
expect_text notes "hasn't loaded the library"
run pages libclosed.so
expect_text out 'Measured 2 processes: 22 private copies'
expect_no_text notes "process $pid"
