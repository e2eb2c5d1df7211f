#!/bin/sh
# Measures real helpers with hints that say which variables are constant.
set -eu
. "$(dirname "$0")/relinking.inc"

# Usage: run_with COMMAND LINE... Runs it with these hints.
run_with() {
  command=$1
  shift
  title="$command with: $*"
  printf '%s\n' "$@" > hints
  run "$command" --hints hints
}

# Usage: expect_rows WORD NAME... Each has to be listed, and only with that clue or in that group.
expect_rows() {
  word=$1
  shift
  for name in "$@"; do
    found=$(sed -n "s/^  0x.* \.[a-z.]*  *\([a-z ]*\)  $name\$/[\1]/p" out | tr -d ' ' | sort -u)
    [ "$found" = "[$word]" ] || fail "expected [$word] for $name, but got: $found"
  done
}

expect_same() { diff "$1" out > changes || fail "it isn't the same as $1: $(cat changes)"; }

expect_estimate() {
  expect_text out ": $1 private copies"
  expect_text out "about $2 copies"
}

# Leaves just the page that lists this variable in `out`.
keep_page_of() {
  awk -v RS= -v name=" $1\n" 'index($0 "\n", name)' out > page
  mv page out
}

begin "the example" 3 -fuse-ld=bfd
cp "$example/store.c" .
load libold.so
shelves=$(printf 'changes %s_*\n' action puzzle racing sports strategy)
constants=$(printf 'constant *_%s\n' prices spare)
counters=$(printf 'changes *_%s\n' sold views)

run_with plan "$counters"
mv out by_counters
run_with plan "$shelves" "$constants"
expect_same by_counters
expect_estimate 33 6
for shelf in action puzzle racing sports strategy; do
  expect_rows quiet "${shelf}_prices" "${shelf}_spare"
done

run_with plan "$shelves"
mv out by_shelves
run_with plan "$constants" "$shelves"
expect_same by_shelves
expect_text out 'no layout is proposed'

run_with pages "$shelves" "$constants"
expect_text out ': 33 private copies of 11 pages'
keep_page_of puzzle_sold
expect_rows changes puzzle_sold
expect_rows constant action_prices puzzle_prices
run_with pages 'constant *_prices'
keep_page_of puzzle_sold
expect_rows "" puzzle_sold
expect_text out 'No hint or relocation explains this page'

expect_aligned_table() {
  expect_estimate 33 6
  expect_rows quiet puzzle_prices
  grep ' puzzle_prices$' out | {
    read -r new _ _ alignment _ && [ "$alignment $((new % 256))" = "256 0" ]
  } || fail "puzzle_prices isn't aligned"
}

run_with plan 'align puzzle_prices 256' "$shelves" "$constants"
expect_aligned_table
run_with plan "$shelves" "$constants" 'align puzzle_prices 256'
expect_aligned_table

run_with hints "$counters" 'constant puzzle_sold'
echo 'changes puzzle_sold  # differs in 3 of 3 processes' > drafted
expect_same drafted
run plan --hints hints --compare
grep -q 'that they change: puzzle_sold$' notes || fail "the note is wrong: $(cat notes)"
expect_rows written puzzle_sold
expect_estimate 33 6
mv out compared
cat drafted >> hints
run hints --hints hints
expect_same /dev/null
run plan --hints hints
expect_same compared

for line in constant 'constant action_prices 64' 'constant no_such_thing'; do
  printf '%s\n' "$counters" "$line" > hints
  for command in pages hints plan; do
    title="$command with: $line" code=0
    "$PROGRAM" $command libold.so --hints hints $chosen > out 2> notes || code=$?
    [ $code = 2 ] && [ ! -s out ] || fail "it exited with $code, and printed: $(cat out)"
    expect_text notes 'hints:3: '
  done
done

# These hints are right, but the loader still writes store_name.
run_with plan 'constant *' "$counters"
expect_same by_counters
expect_rows written store_name
mv out plan
estimate=6
protections libold.so > before
apply_script
expect_savings

begin "a lock" 3 -fuse-ld=bfd
cat > store.c <<'C'
char before[8192] = {1}; volatile int lock = 1; char after[8192] = {1};
long browse(void) { lock++; lock--; return 0; }
C
load libold.so
run_with plan ""
expect_estimate 12 9
run_with plan 'constant before' 'constant after'
expect_text out 'No hint or relocation explains 1 page,'
expect_rows quiet before after
expect_rows written lock
expect_estimate 12 6
run hints --hints hints
page=$(($(address_of ' D lock') / 4096 * 4096))
printf '# page 0x%x was copied, but no difference was seen\n' $page > drafted
expect_same drafted

run_with plan 'constant before' 'constant after' 'constant lock'
expect_rows written before lock after
expect_estimate 12 9

begin "a constant label in a structure that changes" 3 -fuse-ld=bfd
{
  for i in 1 2 3 4 5; do
    echo "int hits$i = 1; struct { int n; char label[60]; } state$i = {1}; char prices$i[6000] = {1};"
    echo "__asm__(\".globl label$i; .set label$i, state$i + 4; .size label$i, 60\");"
  done
  echo "void browse(void) {"
  for i in 1 2 3 4 5; do echo "hits$i++; state$i.n++;"; done
  echo "}"
} > store.c
printf 'changes hits*\nchanges state*\n' > hints
plan
expect_plan 21 6
run_with plan 'changes hits*' 'changes state*' 'constant state*'
expect_rows quiet 'state., label.'
run_with plan 'changes hits*' 'changes state*' 'constant label*'
expect_rows written 'state., label.'
expect_same plan
apply_script
expect_savings
