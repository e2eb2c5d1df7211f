#!/bin/sh
# Relinks a library that clears its own .bss, from one of the linker's marks to the other.
set -eu
. "$(dirname "$0")/harness.inc"

# The commands for the script, as README.md gives them. Only the files' names are changed.
sed -n '/^### By a script/,/^## Limits/s/^    //p' "$example/../README.md" |
  sed 's/\.\.\/example\/store\.c/session.c/; s/\.\.\/example/"$example"/' > commands

begin "a library that clears its .bss" 3 ""
eval "$(grep '^flags=' commands)"
cat "$example/store.c" - > session.c <<'C'
#include <stdio.h>
#include <string.h>
__attribute__((visibility("hidden"))) extern char __bss_start[], _end[];
__attribute__((constructor)) static void new_session(void) {
  action_views = 7;
  memset(__bss_start, 0, _end - __bss_start);
  fprintf(stderr, "%ld\n", action_views);
}
C
printf 'changes *_sold\nchanges *_views\n' > hints

expect_cleared() {
  ./helper "./$1" 0 > /dev/null 2> views
  [ "$(cat views)" = 0 ] || fail "$1 has $(cat views) views"
}

plan
expect_text plan 'The layout below'
expect_cleared libold.so

eval "$(sed -n '/linker-script\.awk/,$p' commands)" 2> warnings
expect_cleared libplaced.so
[ ! -s warnings ] || fail "there was a warning: $(cat warnings)"

cc $flags -o liblast.so session.c -Wl,-T,layout.ld
expect_cleared liblast.so

# If a mark is ever misplaced, there has to be a warning.
for assignment in "__bss_start = . + 8" "_end = ."; do
  sed "s/\.bss\.planned : [^{]*{/& $assignment;/" layout.ld > wrong.ld
  cc $flags -Wl,-T,wrong.ld -o libwrong.so session.c
  { nm libwrong.so; size -A libwrong.so; } | awk -f "$example/check-layout.awk" plan - 2> warnings
  expect_text warnings "${assignment%% *} leaves out some of .bss"
done
