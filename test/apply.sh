#!/bin/sh
# Applies plans to chosen libraries, in the ways that README.md gives.
set -eu
. "$(dirname "$0")/harness.inc"
. "$tests/libraries.inc"
. "$tests/relinking.inc"
require ld.gold

begin "the example, hardened" 3 "-fuse-ld=bfd -Wl,-z,now"
write_example
plan
expect_estimate plan 33 6
apply_script
expect_savings
expect_aligned action_sold 64

begin "the store, hardened" 10 "-fuse-ld=bfd -Wl,-z,now"
write_store
plan
expect_estimate plan 420 220
apply_script
expect_savings
protections | grep -qx '\.got r--p' || fail "its table of addresses isn't read-only"
[ "$(protections | grep -cE '^(counter[0-9]+|prices[0-9]+|cache) rw-p$')" = 41 ] ||
  fail "a variable is read-only"

for hardening in "" -Wl,-z,norelro; do
  begin "the store" 10 "-fuse-ld=bfd $hardening"
  write_store
  plan
  apply_script
  expect_savings
  [ "$(copies_in relinked)" -le 220 ] || fail "$(head -n 1 relinked)"
done

begin "a hinted variable that nobody writes" 3 -fuse-ld=bfd
cat > store.c <<'C'
int hits1 = 1; char a[8192] = {1}; int idle = 1; char b[8192] = {1};
int hits2 = 1; char c[8192] = {1}; int hits3 = 1; char d[8192] = {1};
void browse(void) { hits1++; hits2++; hits3++; }
C
printf 'changes hits*\nchanges idle\n' > hints
plan
expect_estimate plan 15 6
expect_rows quiet a b c d
expect_rows "may change" idle
expect_rows written hits1 hits2 hits3
expect_sequence '([a-d] ){4}idle .*hits. .*hits. .*hits.'
apply_script
expect_text relinked ': 6 private copies'

# Each table begins and ends on a counter's page, so there's no layout, and nothing to apply.
begin "tables between counters" 10 -fuse-ld=bfd
{
  for i in $(seq 20); do echo "int counter$i = 1; char table$i[65576] = {1};"; done
  echo "long browse(void) {"
  for i in $(seq 20); do echo "counter$i++; table$i[16384]++; table$i[32768]++;"; done
  echo "return 0; }"
} > store.c
printf 'changes counter*\nchanges table*\n' > hints
plan
expect_estimate plan 620 620
grep -q 'no layout is proposed' plan || fail "there's a layout"
apply_script
expect_savings

# Each of twenty files has a private variable, which is a counter in ten and a table in the others.
# Usage: write_states NAME. In the name, N stands for the file's number.
write_states() {
  for i in $(seq 0 19); do
    name=$(echo "$1" | sed "s/N/$i/")
    if [ $((i % 2)) = 0 ]; then
      echo "static int $name = 1; void use$i(void) { $name++; }"
      echo "changes file$(printf %02d "$i").c:$name" >&3
    else
      echo "static char $name[6000] = {1}; char *use$i(void) { return $name; }"
    fi > "file$(printf %02d "$i").c"
  done 3> hints

  {
    for i in $(seq 0 2 18); do echo "void use$i(void);"; done
    echo "long browse(void) {"
    for i in $(seq 0 2 18); do echo "use$i();"; done
    echo "return 0; }"
  } > store.c
}

for way in script order; do
  [ $way = script ] && linker=bfd || linker=gold
  begin "the same name, by the $way" 10 -fuse-ld=$linker
  write_states state
  plan
  expect_estimate plan 120 30
  apply_$way
  expect_warning 'file[0-9]*\.c:state'

  begin "renamed, by the $way" 10 -fuse-ld=$linker
  write_states stateN
  plan
  apply_$way
  expect_savings
done

# With an alias, the section is named for just one of a variable's names.
begin "aliases, by the order" 10 -fuse-ld=gold
write_store
for i in $(seq 20); do
  echo "extern int a$i __attribute__((alias(\"counter$i\"))), z$i __attribute__((alias(\"a$i\")));"
done >> store.c
plan
apply_order
expect_savings

# These names make sections that are also where a compiler puts pointers.
for name in rel local; do
  begin "a price list called $name, by the order" 10 -fuse-ld=gold
  write_store
  sed -i "s/prices7\[6000\]/$name[60000]/" store.c
  plan
  apply_order
  expect_order
  expect_savings
done

# A stripped library's private variables have no names.
begin "stripped" 10 "-fuse-ld=bfd -s"
write_store
sed -i 's/^int counter/static &/' store.c
echo "changes cache" > hints
plan
apply_script
expect_warning "bytes of .data have no name"

# With -x it keeps its symbol table, and a private counter mustn't be taken for padding.
for linker in bfd gold; do
  begin "without its private names" 10 "-fuse-ld=$linker -Wl,-x"
  write_store
  sed -i 's/^int counter/static &/; s/^char cache/__attribute__((visibility("hidden"))) &/' store.c
  : > hints
  plan
  grep -q 'is stripped' notes || fail "there's no note that names are missing"
  measure pages
  [ "$(grep -c ' \.data  .*(unnamed)$' out)" = 20 ] || fail "a counter isn't listed"
done

# A prebuilt object may have lost its private names, though the rest of the library has them.
begin "a counter in a stripped object" 10 "-fuse-ld=bfd -Wl,-z,now prebuilt.o"
write_store
write_prebuilt 'int hits = 1'
plan
apply_script
expect_warning "in .data"

# In assembly, a variable has no size unless it's given one.
begin "a counter with no size" 10 -fuse-ld=bfd
write_store
cat >> store.c <<'C'
__asm__(".data; .balign 32; .size first, 4; first: .long 1; hits: .long 1; .balign 32; .text");
__attribute__((constructor)) static void hit(void) {
  extern __attribute__((visibility("hidden"))) int hits;
  hits++;
}
C
plan
expect_all_writes_known plan

begin "a section of its own" 10 -fuse-ld=bfd
write_store
sed -i 's/\(int counter\|char prices\)/__attribute__((section("shelves"))) &/g' store.c
plan
apply_script
expect_warning "in the section shelves"

# A script renames .bss, so that's what a later plan for the same library finds.
echo "SECTIONS { .bss.planned : { *(.bss .bss.*) } } INSERT BEFORE .bss;" > earlier.ld
begin "a second plan" 3 "-fuse-ld=bfd -Wl,-T,earlier.ld"
write_example
plan
flags=-fuse-ld=bfd
apply_script
expect_savings

begin "a variable with no section to itself" 10 -fuse-ld=bfd
write_store
sed -i 's/^int counter7 /__attribute__((section(".data"))) &/' store.c
plan
apply_script
expect_warning "counter7 isn't where"

# Nothing here has larger pages, but a plan that says so gets its offsets within them.
begin "pages of 16 KiB" 3 "-fuse-ld=bfd -Wl,-z,now"
write_example
plan
sed -i 's/costing 132 KiB/costing 528 KiB/' plan
apply_script
expect_savings
grep -q ' 16384)' layout.ld || fail "the script is for other pages"

begin "the example, by the order" 3 -fuse-ld=gold
write_example
plan
expect_text plan 'Measured 3 processes'
[ $(($(estimate_in plan) * 3)) -le "$(copies_in plan)" ] || fail "$(head -n 3 plan)"
apply_order
expect_savings

# An order can't keep an alignment that only a hint states, so README.md has to say so beside it.
is_aligned action_sold 64 ||
  sed -n '/^### By the order/,/^### By a script/p' "$example/../README.md" |
  grep -q "doesn't keep an alignment that only a hint states" ||
  fail "action_sold isn't aligned, and README.md doesn't warn of that"

# This is what README.md says to do about it.
echo "extern int action_sold __attribute__((aligned(64)));" | cat - "$example/store.c" > store.c
plan
apply_order
expect_savings
expect_aligned action_sold 64

# gold lists hidden variables after the C runtime's file, but the script mustn't take them for its.
begin "hidden variables, measured as gold linked them" 3 -fuse-ld=gold
write_example
sed -i 's/static long name/__attribute__((visibility("hidden"))) long name/' store.c
sed -i 's/store\.c://' hints
plan
flags=-fuse-ld=bfd
load libold.so  # The two linkers define different symbols of their own.
apply_script
[ "$(copies_in relinked)" -le "$(estimate_in plan)" ] || fail "$(head -n 1 relinked)"
