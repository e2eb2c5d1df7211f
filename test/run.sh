#!/bin/sh
# Runs the built program, $PROGRAM, on real processes that have loaded the library in example/.
set -eu

example=$(dirname "$0")/../example
if ! command -v cc > /dev/null || ! command -v ld.gold > /dev/null ||
  [ "$(getconf PAGESIZE)" != 4096 ]; then
  echo "it needs a C compiler, the gold linker and pages of 4 KiB" > "$SKIP_FILE"
  exit 0
fi

# Runs a command, saves what it prints in the files out and err, and checks its exit code.
expect_exit() {
  expected_code=$1
  shift
  code=0
  "$@" > out 2> err || code=$?
  if [ "$code" != "$expected_code" ]; then
    echo "$*: expected exit code $expected_code, but got $code: $(cat err)"
    exit 1
  fi
}

expect_text() {
  grep -qF -- "$2" "$1" || { echo "expected '$2' in $1, but got: $(cat "$1")"; exit 1; }
}

# Starts a program that prints its ID once it's ready, and sets $pid to that.
started=
trap 'kill $started 2> /dev/null || :' EXIT
mkfifo ready
start() {
  "$@" > ready &
  started="$started $!"
  read -r pid < ready
  started="$started $pid"
}

build_library() { cc -shared -fPIC -fdata-sections "$example/store.c" "$@"; }
copies() { sed -n 's/^Measured .*: \([0-9]*\) private cop.*/\1/p' out; }

# Measuring mustn't bring in or copy any page of the library.
resident() {
  awk '/^[0-9a-f]+-/ { ours = /\/lib-.*\.so$/ } ours && /^(Rss|Anonymous):/' "/proc/$pid/smaps"
}

cc -o helper "$example/helper.c" -ldl
hints=$example/store.hints

# The count agrees with the kernel's own, for each way that a linker lays out a library. smaps counts
# by mapping, and the one for .bss can be merged with a neighbor, so its pages are added by hand:
# one for each of the five counters there, but the first, which is on the last page of the file.
for flags in -fuse-ld=bfd -fuse-ld=gold -Wl,-z,norelro -Wl,-z,now -Wl,-z,max-page-size=65536; do
  build_library $flags -o "lib$flags.so"
  start ./helper "./lib$flags.so" 60
  resident > before
  expect_exit 0 "$PROGRAM" pages "lib$flags.so" --hints "$hints"
  resident | diff before -
  kernel_kib=$(awk '/^[0-9a-f]+-/ { ours = /\/lib-.*\.so$/ } ours && /^Anonymous:/ { n += $2 }
    END { print n }' "/proc/$pid/smaps")
  expect_text out "costing $((kernel_kib + 4 * 4)) KiB"
  [ "$(grep -c " changes " out)" = 10 ]
done

# Relinking in the proposed order leaves no more copies than were estimated.
build_library -fuse-ld=gold -o libstore.so
for _ in 1 2 3; do start ./helper ./libstore.so 60; done
expect_exit 0 "$PROGRAM" plan libstore.so --hints "$hints"
expect_text out 'Measured 3 processes'
before=$(copies)
estimate=$(sed -n 's/.* about \([0-9]*\) cop.*/\1/p' out)
awk -f "$example/section-order.awk" out > order
build_library -fuse-ld=gold -Wl,--section-ordering-file=order -o libregrouped.so
for _ in 1 2 3; do start ./helper ./libregrouped.so 60; done
expect_exit 0 "$PROGRAM" pages libregrouped.so
echo "copies: $before before, $estimate estimated, $(copies) after"
[ "$(copies)" -le "$estimate" ]
[ $((estimate * 3)) -le "$before" ]

# A link leads to the same file, but a rebuild is another one.
ln -s libregrouped.so link.so
expect_exit 0 "$PROGRAM" pages link.so --pid "$pid"
rm libregrouped.so
build_library -o libregrouped.so
expect_exit 1 "$PROGRAM" pages libregrouped.so --pid "$pid"
expect_text err 'an older copy'

# A stripped library has lost the names of its static variables.
build_library -s -o libstripped.so
start ./helper ./libstripped.so 60
expect_exit 0 "$PROGRAM" pages libstripped.so
expect_text err 'is stripped'
expect_text out racing_sold

# One that has only lost its debugging information still has them.
build_library -o libplain.so
strip -g libplain.so
start ./helper ./libplain.so 60
expect_exit 0 "$PROGRAM" pages libplain.so
expect_text out racing_views
if grep 'is stripped' err; then exit 1; fi

# A hidden variable isn't the C runtime's, though gold lists it after that file.
build_library -fuse-ld=gold -Dstatic='__attribute__((visibility("hidden")))' -o libhidden.so
start ./helper ./libhidden.so 60
expect_exit 0 "$PROGRAM" pages libhidden.so
expect_text out '  racing_views'

# A parent and its child share what was copied before the fork, and pages that are only read are free.
cat > forker.c <<'C'
#include <stdio.h>
#include <unistd.h>
#define PAGE(name, value) volatile char name[4096] __attribute__((aligned(4096))) = {value}
PAGE(before_fork, 1); PAGE(after_fork, 1); PAGE(only_read, 1); PAGE(zeros_read, 0); PAGE(zeros_set, 0);
int main(void) {
  before_fork[0] = only_read[0] + zeros_read[0];
  int done[2];
  char byte;
  if (pipe(done)) return 1;
  int child = fork();
  after_fork[0] = zeros_set[0] = 2;
  if (child == 0) return write(done[1], "", 1) != 1 || sleep(60);
  if (read(done[0], &byte, 1) != 1) return 1;
  printf("%d\n", child);
  fflush(stdout);
  sleep(60);
}
C
cc -o forker forker.c
start ./forker
expect_exit 0 "$PROGRAM" pages forker
awk '/^Page/ { copies = $3 } $2 == 4096 && $NF ~ /_/ { print $NF, copies }' out | sort > found
printf 'after_fork 2\nbefore_fork 1\nzeros_set 2\n' | diff - found

# A process counts once, whichever of its threads are named, and even if its first has ended.
cat > threads.c <<'C'
#include <pthread.h>
#include <stdio.h>
#include <unistd.h>
static void *work(void *first) {
  if (first) pthread_join((pthread_t)first, NULL);
  usleep(200000);  // The kernel wakes a joiner just before it takes the thread's memory away.
  printf("%d\n", getpid());
  fflush(stdout);
  sleep(60);
  return NULL;
}
int main(int argc, char **argv) {
  pthread_t second;
  pthread_create(&second, NULL, work, argc > 1 ? (void *)pthread_self() : NULL);
  if (argc > 1) pthread_exit(NULL);
  sleep(60);
}
C
cc -pthread -o threads threads.c
start ./threads
expect_exit 0 "$PROGRAM" pages threads $(ls "/proc/$pid/task" | sed 's/^/--pid /')
expect_text out 'Measured 1 process:'
start ./threads first-ends
expect_exit 0 "$PROGRAM" pages threads
expect_text out 'Measured 2 processes:'

# A library is still loaded once it has made all of its data read-only.
cat > sealed.c <<'C'
#include <sys/mman.h>
int setting = 1;
long browse(void) {
  setting++;
  return mprotect((void *)((long)&setting & -4096), 4096, PROT_READ);
}
C
cc -shared -fPIC -o libsealed.so sealed.c
start ./helper ./libsealed.so 60
expect_exit 0 "$PROGRAM" pages libsealed.so
expect_text out setting

# And it may be loaded below the address that it was linked for.
build_library -Wl,-Ttext-segment=0x7ffffffff000 -o libhigh.so
start ./helper ./libhigh.so 60
expect_exit 0 "$PROGRAM" pages libhigh.so
expect_text out racing_views

# Four pages of code each hold an address, so the loader copies them. That's only noted.
cat > text.c <<'C'
int counter = 1;
long browse(void) { return counter++; }
__asm__(".text; .rept 4; .balign 4096; .dc.a counter; .endr");
C
cc -shared -fPIC -fdata-sections -fuse-ld=bfd -Wl,-z,notext -o libtext.so text.c
build_library -Wl,-z,notext -o libnotext.so
start ./helper ./libtext.so 60
start ./helper ./libnotext.so 60
echo 'changes counter' > text.hints
for command in pages plan; do
  expect_exit 0 "$PROGRAM" $command libtext.so --hints text.hints
  [ "$(copies)" = 2 ]
  expect_text err "the library has text relocations, and the copies that they cause aren't counted"
  expect_exit 0 "$PROGRAM" $command libnotext.so --hints "$hints"
  if grep 'text relocations' err; then exit 1; fi
done

expect_exit 2 "$PROGRAM" pages missing
expect_text err 'no such file or folder'

expect_exit 0 "$PROGRAM" --help
expect_text out usage
