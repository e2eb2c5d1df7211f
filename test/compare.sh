#!/bin/sh
# Compares real helpers' memory with their libraries, and drafts hints from what differs.
set -eu
. "$(dirname "$0")/harness.inc"
. "$tests/libraries.inc"
. "$tests/relinking.inc"

# `hints` has to print just the lines on standard input, and `plan` has to accept them.
expect_draft() {
  measure hints "$@"
  expect_same - out
  expect_text notes "note: a write that leaves the bytes as they were isn't seen"
  cp out drafted
  measure plan --hints drafted
}

# Usage: expect_differs NAME COUNT. That's the DIFFERS of each of its rows, and it has at least one.
expect_differs() {
  measure pages --compare
  found=$(awk -v name="$1" '/ DIFFERS / { column = index($0, "DIFFERS") }
    /^  0x/ && $NF == name { cell = substr($0, column, 7); gsub(/ /, "", cell); print "[" cell "]" }
    ' out | sort -u)
  [ "$found" = "[$2]" ] || fail "expected [$2] for $1, but got: $found"
}

# Usage: expect_same_plan HINTS COPIES ESTIMATE. That's the plan with those hints, and with none.
expect_same_plan() {
  measure plan --hints "$1"
  mv out hinted
  measure plan --compare
  expect_same hinted out
  expect_estimate out "$2" "$3"
}

# Prints what each helper has in RAM of the library's mappings, and of the .bss that follows them.
resident() {
  for id in $(echo "$chosen" | sed 's/--pid//g'); do
    awk '/^[0-9a-f]+-/ { ours = is_file && NF == 5; is_file = /\/libold\.so$/ }
      (ours || is_file) && /^(Rss|Anonymous):/' "/proc/$id/smaps"
  done
}

# Usage: counters KIND COUNTS. Prints the lines for the example's "sold" or "views".
counters() {
  [ "$1" = views ] && file=store.c: || file=
  for shelf in action puzzle racing sports strategy; do
    echo "changes $file${shelf}_$1  # differs in $2 processes"
  done
}

all_counters() { counters sold "$1" && counters views "$1"; }

begin "the example" 3 -fuse-ld=bfd
write_example
load libold.so
resident > untouched
all_counters "3 of 3" | expect_draft
expect_same_plan drafted 33 6
echo 'changes *_sold' > hints
counters views "3 of 3" | expect_draft --hints hints
: | expect_draft --hints "$example/store.hints"
expect_differs puzzle_sold 3
expect_differs action_prices ""
expect_differs puzzle_prices ""
expect_text out ': 33 private copies of 11 pages'
resident | diff untouched - || fail "comparing changed what the helpers have in RAM"

title="a helper that doesn't browse"
sed 's/^  browse();//' "$example/helper.c" | cc -x c -o idler - -ldl
start ./idler ./libold.so 60
resident > untouched
all_counters "3 of 4" | expect_draft
expect_differs puzzle_sold 3
measure plan --compare
resident | diff untouched - || fail "comparing changed what the helpers have in RAM"

# Reading a page that a family shares mustn't give anyone a copy of their own.
if [ "$(cat /proc/sys/kernel/randomize_va_space)" != 0 ]; then
  stop
  title="forked helpers"
  for _ in 1 2 3; do start_family libold.so 1 before; done
  all_counters "6 of 6" | expect_draft
  for option in "" --compare ""; do
    measure pages $option
    expect_text out ': 21 private copies'
  done
fi

begin "forgotten hints" 10 -fuse-ld=bfd
{
  for i in $(seq 10); do echo "int counter$i = 1; int missed$i = 1; char prices$i[6000] = {1};"; done
  echo "long browse(void) {"
  for i in $(seq 10); do echo "counter$i++; missed$i++;"; done
  echo "return 0; }"
} > store.c
echo 'changes counter*' > hints
plan
apply_script
expect_text plan 'about 20 copies'
expect_text relinked ': 50 private copies'
load libold.so
measure plan --hints hints --compare
expect_text notes ': missed1; missed2; missed3; missed4; missed5; and 5 more'
expect_text out 'about 20 copies'
mv out plan
apply_script
expect_savings

begin "a lock" 3 -fuse-ld=bfd
write_released_lock
load libold.so
page=$(printf '0x%x' $(($(address_of ' D lock') / 4096 * 4096)))
echo "# page $page was copied, but no difference was seen" | expect_draft
expect_differs lock ""
expect_same_plan hints 12 9
echo 'changes lock' > hints
: | expect_draft --hints hints
measure plan --compare --hints hints
grep -q ' written  *lock$' out || fail "the lock isn't written"

begin "pointers" 1 -fuse-ld=bfd
cat > store.c <<'C'
struct { char *name; int hits; } shop = {"x", 0}; char *title = "x"; char *cursor = "abc";
long browse(void) { shop.hits++; cursor++; return 0; }
C
load libold.so
echo 'changes shop  # differs in 1 of 1 process' | expect_draft

begin "awkward names" 1 -fuse-ld=bfd
echo 'int state = 1; long peek(void), hit(void); long browse(void) { return state++ + peek() + hit(); }' > main.c
echo 'static volatile int state = 1; long peek(void) { return state; }' > net.c
echo 'static int hits = 1; long hit(void) { return hits++; }' > 'my shop.c'
load libold.so main.c net.c 'my shop.c'
expect_draft <<'HINTS'
changes state  # differs in 1 of 1 process; also names 1 more
changes my?shop.c:hits  # differs in 1 of 1 process
HINTS
expect_differs net.c:state ""
unnamed=$(printf '0x%x' "$(address_of ' d state')")
stop
strip -x libold.so
start_helpers libold.so
expect_draft <<HINTS
changes state  # differs in 1 of 1 process
# unnamed bytes at $unnamed differ in 1 of 1 process
HINTS

# A process can make a copied page unreadable, even to itself. Kernels differ in whether others may
# then read it, so dd is asked first.
begin "a sealed page" 1 -fuse-ld=bfd
cat > store.c <<'C'
#include <sys/mman.h>
char key[4096] __attribute__((aligned(4096)));
long browse(void) { key[9] = 1; return mprotect(key, sizeof key, PROT_NONE); }
C
load libold.so
key=$(($(base_address) + $(address_of ' B key')))
if dd if="/proc/$pid/mem" bs=1 skip=$key count=1 > /dev/null 2>&1; then
  echo 'changes key  # differs in 1 of 1 process' | expect_draft
else
  expect_exit 1 hints libold.so $chosen
  expect_text notes 'may not be inspected by this user'
fi

# The loader copies a constant table into a program, and that isn't in .bss.
begin "a program's copies" 1 -fuse-ld=bfd
echo 'const int table[8] = {1, 2, 3, 4, 5, 6, 7, 8}; int list[8] = {1, 2, 3, 4, 5, 6, 7, 8};' |
  cc -shared -fPIC -x c -o libtables.so -
cat > program.c <<'C'
#include <stdio.h>
#include <unistd.h>
extern const int table[8];
extern int list[8];
int total;
int main(void) { total = table[7] + list[7]; printf("%d\n", getpid()); fflush(stdout); sleep(60); }
C
cc -o program program.c ./libtables.so
start ./program
run hints program $chosen
echo 'changes total  # differs in 1 of 1 process' | expect_same - out

if [ "$(uname -m)" = x86_64 ]; then
  begin "a thread-local variable's descriptor" 1 "-fuse-ld=bfd -mtls-dialect=gnu2"
  echo '__thread int calls = 1; long browse(void) { return calls++; }' > store.c
  load libold.so
  : | expect_draft
fi

begin "a large cache" 20 -fuse-ld=bfd
cat > store.c <<'C'
char cache[16 << 20];
long browse(void) { for (long at = 0; at < sizeof cache; at += 4096) cache[at] = 1; return 0; }
C
load libold.so
timeout 10 "$PROGRAM" hints libold.so $chosen > out 2> notes || fail "it failed, or took 10 seconds"
echo 'changes cache  # differs in 20 of 20 processes' | expect_same - out
