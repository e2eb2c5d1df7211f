#!/bin/sh
# Plans for ten helpers that all write 40 counters, while only some of them write 40 buffers.
set -eu
. "$(dirname "$0")/harness.inc"
. "$tests/relinking.inc"

# Usage: check BYTES FIRST_WRITERS LAST_WRITERS COPIES MOST. The writers of each half of the buffers
# are a condition on the helper's role. If they differ, there's a gap between the halves.
check() {
  begin "buffers of $1 bytes, for $2 and $3" 10 -fuse-ld=bfd
  {
    echo "#include <stdlib.h>"
    for i in $(seq 40); do echo "char names$i[3000]; long count$i;"; done
    echo "char gap[8192];"
    for i in $(seq 40); do
      [ "$i" != 21 ] || [ "$2" = "$3" ] || echo "char second_gap[8192];"
      echo "char buffer$i[$1];"
    done

    echo 'void browse(void) { int role = atoi(getenv("ROLE"));'
    for i in $(seq 40); do
      [ "$i" -le 20 ] && writers=$2 || writers=$3
      echo "count$i++; if ($writers) buffer$i[0] = buffer$i[$1 - 1] = 1;"
    done
    echo "}"
  } > store.c
  printf 'changes count*\nchanges buffer*\n' > hints

  plan
  [ "$(copies_in plan)" = "$4" ] && [ "$(estimate_in plan)" -le "$5" ] || fail "$(head -n 3 plan)"
  measure plan --compare
  expect_same plan out
  apply_script
  expect_savings
}

check 4088 "role == 1" "role == 1" 351 71
check 3000 "role == 1" "role == 1" 340 60
check 5000 "role == 1" "role == 1" 352 62
check 3000 "role == 1" "role >= 8" 371 91
