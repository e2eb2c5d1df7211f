#!/bin/sh
# Measures real helpers with hints that say which variables are constant.
set -eu
. "$(dirname "$0")/harness.inc"
. "$tests/libraries.inc"
. "$tests/relinking.inc"

# Usage: measure_with COMMAND LINE... Measures with these hints.
measure_with() {
  command=$1
  shift
  title="$command with: $*"
  printf '%s\n' "$@" > hints
  measure "$command" --hints hints
}

# Leaves just the page that lists this variable in `out`.
keep_page_of() {
  awk -v RS= -v name=" $1\n" 'index($0 "\n", name)' out > page
  mv page out
}

begin "the example" 3 -fuse-ld=bfd
write_example
load libold.so
shelves=$(printf 'changes %s_*\n' action puzzle racing sports strategy)
constants=$(printf 'constant *_%s\n' prices spare)
counters=$(printf 'changes *_%s\n' sold views)

measure_with plan "$counters"
mv out by_counters
measure_with plan "$shelves" "$constants"
expect_same by_counters out
expect_estimate out 33 6
for shelf in action puzzle racing sports strategy; do
  expect_rows quiet "${shelf}_prices" "${shelf}_spare"
done

measure_with plan "$shelves"
mv out by_shelves
measure_with plan "$constants" "$shelves"
expect_same by_shelves out
expect_text out 'no layout is proposed'

measure_with pages "$shelves" "$constants"
expect_text out ': 33 private copies of 11 pages'
keep_page_of puzzle_sold
expect_rows changes puzzle_sold
expect_rows constant action_prices puzzle_prices
measure_with pages 'constant *_prices'
keep_page_of puzzle_sold
expect_rows "" puzzle_sold
expect_text out 'No hint or relocation explains this page'

expect_aligned_table() {
  expect_estimate out 33 6
  expect_rows quiet puzzle_prices
  grep ' puzzle_prices$' out | {
    read -r new _ _ alignment _ && [ "$alignment $((new % 256))" = "256 0" ]
  } || fail "puzzle_prices isn't aligned"
}

measure_with plan 'align puzzle_prices 256' "$shelves" "$constants"
expect_aligned_table
measure_with plan "$shelves" "$constants" 'align puzzle_prices 256'
expect_aligned_table

measure_with hints "$counters" 'constant puzzle_sold'
echo 'changes puzzle_sold  # differs in 3 of 3 processes' > drafted
expect_same drafted out
measure plan --hints hints --compare
grep -q 'that they change: puzzle_sold$' notes || fail "the note is wrong: $(cat notes)"
expect_rows written puzzle_sold
expect_estimate out 33 6
mv out compared
cat drafted >> hints
measure hints --hints hints
expect_same /dev/null out
measure plan --hints hints
expect_same compared out

for line in constant 'constant action_prices 64' 'constant no_such_thing'; do
  printf '%s\n' "$counters" "$line" > hints
  for command in pages hints plan; do
    title="$command with: $line"
    expect_exit 2 $command libold.so --hints hints $chosen
    expect_same /dev/null out
    expect_text notes 'hints:3: '
  done
done

# These hints are right, but the loader still writes store_name.
measure_with plan 'constant *' "$counters"
expect_same by_counters out
expect_rows written store_name
expect_estimate out 33 6
mv out plan
apply_script
expect_savings

begin "a lock" 3 -fuse-ld=bfd
write_released_lock
load libold.so
measure_with plan ""
expect_estimate out 12 9
measure_with plan 'constant before' 'constant after'
expect_text out 'No hint or relocation explains 1 page,'
expect_rows quiet before after
expect_rows written lock
expect_estimate out 12 6
measure hints --hints hints
page=$(($(address_of ' D lock') / 4096 * 4096))
printf '# page 0x%x was copied, but no difference was seen\n' $page > drafted
expect_same drafted out

measure_with plan 'constant before' 'constant after' 'constant lock'
expect_rows written before lock after
expect_estimate out 12 9

begin "a constant label in a structure that changes" 3 -fuse-ld=bfd
{
  for i in 1 2 3 4 5; do
    echo "int hits$i = 1; struct { int n; char label[60]; } state$i = {1}; char prices$i[6000] = {1};"
    echo "__asm__(\".globl label$i; .set label$i, state$i + 4; .size label$i, 60\");"
  done
  echo "void browse(void) {"
  for i in 1 2 3 4 5; do echo "hits$i++; state$i.n++;"; done
  echo "}"
} > store.c
printf 'changes hits*\nchanges state*\n' > hints
plan
expect_estimate plan 21 6
measure_with plan 'changes hits*' 'changes state*' 'constant state*'
expect_rows quiet 'state., label.'
measure_with plan 'changes hits*' 'changes state*' 'constant label*'
expect_rows written 'state., label.'
expect_same plan out
apply_script
expect_savings

begin "two names that each cover half of a table" 3 -fuse-ld=bfd
cat > store.c <<C
$(numbered 3 'int hits@ = 1; char pair@[6000] = {1};')
__asm__(".globl half_a; .set half_a, pair1; .size half_a, 3000");
__asm__(".globl half_b; .set half_b, pair1 + 3000; .size half_b, 3000");
void browse(void) { hits1++; hits2++; hits3++; }
C
load libold.so

# Usage: expect_clue_of_pair CLUE. It has to have that on both of its pages.
expect_clue_of_pair() {
  [ "$(grep -c ' pair1, ' out)" = 2 ] || fail "pair1 isn't on two pages"
  expect_rows "$1" 'pair1, .*'
}

measure_with pages 'changes *' 'constant half_*'
expect_clue_of_pair constant
measure_with pages 'changes *' 'constant half_a' 'constant half_b'
expect_clue_of_pair changes
