# What every script here shares: building a library, starting its helpers and running $PROGRAM on
# them. A script works in an empty folder, on one case at a time.
#
# `begin` describes the case, and a script may change any of these afterward:
#   $title      what a failure is reported under
#   $processes  how many helpers load the library
#   $flags      what it's built with, beside -shared, -fPIC and -fdata-sections
#   $inputs     what it's built from, which at first is every C file in the folder
#
# These say what's running, until `stop`:
#   $library    the library that the helpers have loaded
#   $chosen     a --pid option for each process
#   $pid        the last process's ID
#   $said       whatever it printed after that
#
# These files are used:
#   out, notes  what $PROGRAM last printed on standard output and on standard error
#   warnings    what the compiler and the linker have said
#   hints       what `plan` reads
#   plan        what `plan` writes
#   ready       the pipe on which a process says that it has started
# The programs helper, family, written and locker are built there too.
tests=$(cd "$(dirname "$0")" && pwd)
example=$(cd "$tests/../example" && pwd)

# Usage: skip WHAT_IS_NEEDED
skip() {
  echo "it needs $1" > "$SKIP_FILE"
  exit 0
}

# Usage: require COMMAND...
require() {
  for tool in "$@"; do command -v "$tool" > /dev/null || skip "$tool"; done
}

require_locking() {
  printf '#include <sys/mman.h>\nchar room[4 << 20]; int main(void) { return mlockall(1); }' |
    cc -x c -o locker -
  ./locker || skip "to lock 8 MiB of memory"
}

# Prints the flags that have lld link a library, if there is one. Rust comes with an lld of its own.
lld_flags() {
  rust=$(rustc --print sysroot 2> /dev/null || :)
  { command -v ld.lld || ls "$rust"/lib/rustlib/*/bin/gcc-ld/ld.lld 2> /dev/null; } |
    sed -n '1s|\(.*\)/.*|-B\1 -fuse-ld=lld|p'
}

# Usage: begin TITLE PROCESSES FLAGS. Nothing is left of the last case's processes or sources.
begin() {
  stop
  title=$1 processes=$2 flags=$3 inputs='./*.c'
  rm -f ./*.c ./*.cc
}

fail() {
  echo "$title ($flags): $*" >&2
  exit 1
}

# Usage: start COMMAND... Waits for it to print a line, which begins with the ID to measure.
start() {
  "$@" > ready &
  started="$started $!"
  read -r pid said < ready || fail "a helper died: $*"
  started="$started $pid"
  chosen="$chosen --pid $pid"
}

stop() {
  kill $started 2> /dev/null || :
  wait 2> /dev/null
  started= library= chosen= pid= said=
}

# Usage: start_helpers LIBRARY. Each has its number in $ROLE.
start_helpers() {
  library=$1
  for role in $(seq "$processes"); do start env ROLE="$role" ./helper "./$library" 300; done
}

# Usage: start_family LIBRARY WORKERS WHEN [LAUNCHER], as family.c takes them.
start_family() {
  [ -e family ] || cc -o family "$tests/family.c" -ldl
  library=$1
  start ${4:-} ./family "./$library" "$2" "$3"
  for relative in $said; do chosen="$chosen --pid $relative"; done
}

# Usage: build LIBRARY [INPUT]... Any inputs take the place of $inputs.
build() {
  [ $# -gt 1 ] || set -- "$1" $inputs
  cc -shared -fPIC -fdata-sections $flags -o "$@" 2>> warnings || fail "$(cat warnings)"
}

# Usage: load LIBRARY [INPUT]... Builds it, and starts its helpers in place of any others.
load() {
  stop
  build "$@"
  start_helpers "$1"
}

# Usage: try ARGUMENT... Runs $PROGRAM, and returns its exit code.
try() { "$PROGRAM" "$@" > out 2> notes; }

# Usage: expect_exit CODE ARGUMENT...
expect_exit() {
  expected_code=$1 code=0
  shift
  try "$@" || code=$?
  [ $code = "$expected_code" ] || fail "$* exited with $code: $(cat notes)"
}

# Usage: run ARGUMENT...
run() { expect_exit 0 "$@"; }

# Usage: measure COMMAND [OPTION]... Runs it on $library, for just the chosen processes.
measure() { run "$@" "$library" $chosen; }

# Loads the case's library as libold.so, and plans its layout.
plan() {
  load libold.so
  measure plan --hints hints
  cp out plan
}

# Usage: copies_in FILE. Prints the copies that `pages` or `plan` measured.
copies_in() { sed -n 's/^Measured .*: \([0-9]*\) private cop.*/\1/p' "$1" | grep .; }

# Usage: estimate_in FILE. With no layout, that's the copies that were measured.
estimate_in() { sed -n 's/.* about \([0-9]*\) cop.*/\1/p' "$1" | grep . || copies_in "$1"; }

# Usage: address_of ' KIND NAME', as nm ends the symbol's line for $library.
address_of() { echo $((0x$(nm "$library" | sed -n "s/$1\$//p"))); }

# Prints the address at which the last process has loaded $library.
base_address() { echo $((0x$(grep -m 1 -F "/$library" "/proc/$pid/maps" | cut -d - -f 1))); }

# Usage: expect_text FILE TEXT
expect_text() { grep -qF -- "$2" "$1" || fail "expected '$2', but got: $(head -n 12 "$1")"; }

# Usage: expect_no_text FILE TEXT
expect_no_text() { ! grep -qF -- "$2" "$1" || fail "didn't expect: $(grep -F -- "$2" "$1")"; }

# Usage: expect_same EXPECTED_FILE FILE. Either can be -, for standard input.
expect_same() { changes=$(diff "$1" "$2") || fail "$2 isn't as expected: $changes"; }

# Usage: expect_estimate FILE MEASURED ESTIMATE
expect_estimate() {
  [ "$(copies_in "$1") $(estimate_in "$1")" = "$2 $3" ] ||
    fail "expected $2 copies and an estimate of $3, but got: $(head -n 3 "$1")"
}

# Usage: expect_rows WORD NAME... Each has to be listed in `out`, and only with that clue or in that
# group.
expect_rows() {
  word=$1
  shift
  for name in "$@"; do
    found=$(sed -n "s/^  0x.* \.[a-z.]*  *\([a-z ]*\)  $name\$/[\1]/p" out |
      sed 's/ *]/]/' | sort -u)
    [ "$found" = "[$word]" ] || fail "expected [$word] for $name, but got: $found"
  done
}

# Usage: expect_sequence PATTERN. The names in `plan`, joined by spaces, have to match somewhere.
expect_sequence() {
  found=$(awk '$1 ~ /^0x/ { printf " %s", $NF }' plan)
  echo "$found " | grep -qE " $1 " || fail "expected the order $1, but got:$found"
}

# Usage: expect_locked COUNT. The notes have to count that many processes that have locked the data.
expect_locked() {
  found=$(grep "whether or not they're written" notes |
    sed -n 's/.*note: \([0-9]*\) process.* locked .*/\1/p')
  [ "${found:-0}" = "$1" ] || fail "expected a note on $1 that are locked, but got: $(cat notes)"
}

# Usage: expect_all_writes_known PLAN. Every byte of $library that the loader or a helper really
# changes has to be in a row that's called written.
expect_all_writes_known() {
  grep -q '^  0x' "$1" || return 0
  [ -e written ] || cc -o written "$tests/written.c" -ldl
  addresses=$(for role in $(seq "$processes"); do
    ROLE=$role ./written "./$library" || exit
  done) || fail "its memory couldn't be compared with its file"

  missed=$({
    awk '/^  0x.*  written  / { print $2, $3 }' "$1" | while read -r old size; do
      echo $((old)) $((old + size))
    done
    echo "$addresses"
  } | awk 'NF == 2 { start[++rows] = $1; end[rows] = $2 }
    NF == 1 { for (row = 1; row <= rows && ($1 < start[row] || $1 >= end[row]); row++); }
    row > rows { printf "0x%x", $1; exit 1 }') ||
    fail "$missed was written, but the plan doesn't count on that"
}

require cc ld.bfd
[ "$(getconf PAGESIZE)" = 4096 ] || skip "pages of 4 KiB"
cc -o helper "$example/helper.c" -ldl
mkfifo ready
started=
trap stop EXIT
