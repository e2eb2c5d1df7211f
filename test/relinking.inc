# What the scripts that apply plans to real libraries share. A library is built from every C file in
# the current folder and any objects.cc, with $flags, and is loaded by $processes helpers. Its hints
# are in `hints`. Any $last_object is linked after those files.
tests=$(cd "$(dirname "$0")" && pwd)
example=$(cd "$(dirname "$0")/../example" && pwd)
if ! command -v cc > /dev/null || ! command -v ld.bfd > /dev/null ||
  ! command -v ld.gold > /dev/null || [ "$(getconf PAGESIZE)" != 4096 ]; then
  echo "it needs a C compiler, GNU ld, gold and pages of 4 KiB" > "$SKIP_FILE"
  exit 0
fi

cc -o helper "$example/helper.c" -ldl
cc -o written "$tests/written.c" -ldl
mkfifo ready
started=
trap stop EXIT

stop() {
  kill $started 2> /dev/null || :
  wait 2> /dev/null
  started=
}

# Prints lld's path, if there is one. Rust comes with an lld of its own.
find_lld() {
  rust=$(rustc --print sysroot 2> /dev/null || :)
  command -v ld.lld || ls "$rust"/lib/rustlib/*/bin/gcc-ld/ld.lld 2> /dev/null | head -n 1
}

# Usage: begin TITLE PROCESSES FLAGS
begin() {
  title=$1 processes=$2 flags=$3 last_object=
  rm -f ./*.c ./*.cc
}

fail() {
  echo "$title ($flags): $*"
  exit 1
}

# Builds a library, with any other flag that follows its name, and starts its helpers. The flag comes
# before the sources, as in README.md, unless $position is `between` or `last`.
load() {
  stop
  [ -e objects.cc ] && cxx="objects.cc -lstdc++" || cxx=
  case ${position:-first} in
    first) inputs="${2:-} ./*.c $cxx $last_object" ;;
    between) inputs="$cxx $last_object ${2:-} ./*.c" ;;
    last) inputs="./*.c $cxx $last_object ${2:-}" ;;
  esac

  cc -shared -fPIC -fdata-sections $flags $inputs -o "$1" 2>> warnings || fail "$(cat warnings)"
  start_helpers "$1"
}

# Starts the helpers of a library, and sets $chosen to the options that name them.
start_helpers() {
  chosen=
  for role in $(seq "$processes"); do
    ROLE=$role ./helper "./$1" 60 > ready &
    started="$started $!"
    read -r pid < ready || fail "a helper died with $1"
    chosen="$chosen --pid $pid"
  done
}

# Usage: write_prebuilt DECLARATION. Makes prebuilt.o, which writes to a `hits` that has no symbol.
write_prebuilt() {
  echo "static $1; __attribute__((constructor)) static void hit(void) { hits++; }" |
    cc -c -fPIC -x c -o prebuilt.o -
  strip -x prebuilt.o
}

# Prints what the last helper may do with each function and variable, and with the loader's tables.
protections() {
  {
    nm -S "$1" 2> notes | awk 'NF == 4 { print $1, $4 }'
    objdump -h "$1" | awk '$2 ~ /^\.(got|dynamic|init_array)$/ { print $4, $2 }'
  } | awk -v library="/$1" '
    function hex(text,    n, i) {
      for (i = 1; i <= length(text); i++) n = n * 16 + index("123456789abcdef", substr(text, i, 1))
      return n
    }
    NR == FNR {
      split($1, range, "-")
      end[NR] = hex(range[2])
      allowed[NR] = $2
      if (!base && index($NF, library)) base = hex(range[1])
      next
    }
    {
      for (at = 1; end[at] <= base + hex($1); at++);
      print $2, allowed[at]
    }' "/proc/$pid/maps" - | sort
}

# Runs a command on the library that's loaded, and leaves what it prints in `out` and `notes`.
run() {
  command=$1
  shift
  "$PROGRAM" "$command" libold.so "$@" $chosen > out 2> notes || fail "$(cat notes)"
}

expect_text() { grep -qF -- "$2" "$1" || fail "expected '$2', but got: $(head -n 12 "$1")"; }

# Usage: address_of ' KIND NAME', as nm ends the symbol's line.
address_of() { echo $((0x$(nm libold.so | sed -n "s/$1\$//p"))); }

copies_in() { sed -n 's/^Measured .*: \([0-9]*\) private cop.*/\1/p' "$1"; }

# Plans a layout, and sets $measured and $estimate. With no layout, they're the same.
plan() {
  load libold.so
  protections libold.so > before
  "$PROGRAM" plan libold.so --hints hints $chosen > plan 2> notes || fail "$(cat notes)"
  measured=$(copies_in plan)
  estimate=$(sed -n 's/.* about \([0-9]*\) cop.*/\1/p' plan)
  estimate=${estimate:-$measured}
}

# Relinks with one more flag, checks that the library is protected as it was, and sets $left.
relink() {
  load libnew.so "$1"
  protections libnew.so > after
  diff before after > changes || fail "its protections changed: $(head -n 8 changes)"
  "$PROGRAM" pages libnew.so $chosen > pages 2> notes || fail "$(cat notes)"
  left=$(copies_in pages)
}

# These apply the plan as README.md says, and leave all that was said on the way in `warnings`.
apply_script() {
  awk -f "$example/linker-script.awk" plan > layout.ld 2> warnings
  relink -Wl,-T,layout.ld
  { nm libnew.so; size -A libnew.so; } 2>> warnings |
    awk -f "$example/check-layout.awk" plan - 2>> warnings
}

apply_order() {
  awk -f "$example/section-order.awk" plan > order 2> warnings
  relink -Wl,--section-ordering-file=order
}

# Every byte that the loader or a process really changed has to be in a row that's called written.
expect_all_writes_known() {
  grep -q '^  0x' plan || return 0
  for role in $(seq "$processes"); do
    ROLE=$role ./written ./libold.so || fail "its memory couldn't be compared with its file" >&2
  done > addresses

  awk '/^  0x.*  written  / { print $2, $3 }' plan | while read -r old size; do
    echo $((old)) $((old + size))
  done | awk 'NR == FNR { start[NR] = $1; end[rows = NR] = $2; next }
    { for (row = 1; row <= rows && ($1 < start[row] || $1 >= end[row]); row++); }
    row > rows { printf "0x%x", $1; exit 1 }' - addresses > missed ||
    fail "$(cat missed) was written, but the plan doesn't count on that"
}

expect_plan() {
  [ "$measured $estimate" = "$1 $2" ] || fail "$measured were measured, and $estimate estimated"
}

expect_savings() {
  [ "$left" -le "$estimate" ] || fail "$left copies are left, but $estimate were estimated"
  [ ! -s warnings ] || fail "there was a warning: $(cat warnings)"
}

# The named variables of .data and .bss have to be in the plan's order.
expect_order() {
  nm -n -f sysv libnew.so | tr '|' ' ' | awk 'NR == FNR { rank[$NF, $1] = NR; next }
    $1 ~ /^0x/ && ($5 == ".data" || $5 == ".bss") && $NF != "(unnamed)" {
      name = $NF
      sub(/.*:/, "", name)
      if (!(($5, name) in rank) || rank[$5, name] < previous) print name
      previous = rank[$5, name]
    }' - plan > misplaced
  [ ! -s misplaced ] || fail "these came too early:" $(cat misplaced)
}

expect_warning() {
  grep -q -- "$1.*the savings may not be reached" warnings ||
    fail "$left copies are left of $estimate estimated, with no warning of $1: $(cat warnings)"
}

# Usage: is_aligned NAME BYTES. It goes by the last helper's address, and not just the file's.
is_aligned() {
  base=$(awk -F- '/\/libnew\.so$/ { print $1; exit }' "/proc/$pid/maps")
  address=$(nm libnew.so | awk -v name="$1" '$3 == name { print $1 }')
  [ $(((0x$base + 0x$address) % $2)) = 0 ]
}

# Draws the library for $seed, with any other options for draw.awk, and plans its layout.
draw() {
  flags="$flags $(awk -v seed="$seed" -v processes="$processes" "$@" -f "$tests/draw.awk")"
  plan
  expect_all_writes_known
}

expect_stated_alignments() {
  while read -r kind name bytes _; do
    [ "$kind" != align ] || is_aligned "$name" "$bytes" || fail "$name isn't aligned to $bytes"
  done < hints
}

# Applies a drawn library's plan by the script. Whatever the plan says, the library has to run, and
# all that's in it has to be just as writable as it was. It also has to give the savings, unless
# there's an obstacle that README.md names, and a warning of it. And each variable that a script can
# place has to get the alignment that a hint states.
check_script() {
  apply_script
  if [ -s obstacles ] && [ -s warnings ]; then expect_warning ""; else expect_savings; fi
  [ "$estimate" -ge "$measured" ] || expect_stated_alignments
}

# Skips the script unless a helper may lock all of its memory.
require_locking() {
  printf '#include <sys/mman.h>\nchar room[4 << 20]; int main(void) { return mlockall(1); }' |
    cc -x c -o locker -
  ./locker || { echo "it needs to lock 8 MiB of memory" > "$SKIP_FILE"; exit 0; }
}

# The notes have to count this many processes that have locked the library's data.
expect_locked() {
  found=$(sed -n "s/.*note: \([0-9]*\) process.* locked .*whether or not they're written.*/\1/p" notes)
  [ "${found:-0}" = "$1" ] || fail "expected a note on $1 that are locked, but got: $(cat notes)"
}
