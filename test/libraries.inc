# Writes the sources of the libraries that several scripts use, for the case that has just begun.
# It needs harness.inc. Each goes in store.c, with right hints in `hints`, unless it says otherwise.

# Usage: numbered COUNT TEXT. Prints the text that many times, with each @ as 1, 2 and so on.
numbered() { seq "$1" | awk -v text="$2" '{ line = text; gsub(/@/, $1, line); print line }'; }

write_example() {
  cp "$example/store.c" .
  cp "$example/store.hints" hints
}

# Usage: write_store [DECLARATIONS STATEMENTS]. Twenty counters are each followed by a price list.
# Then come the declarations, which have no hints, or else a cache that's written in 20 places.
write_store() {
  echo 'changes counter*' > hints
  if [ $# = 0 ]; then
    set -- 'char cache[1 << 20];' "$(numbered 20 'cache[@ * 16384]++;')"
    echo 'changes cache' >> hints
  fi

  cat > store.c <<C
$(numbered 20 'int counter@ = 1; char prices@[6000] = {1};')
$1
long browse(void) {
$(numbered 20 'counter@++;')
$2
return 0; }
C
}

# The example, with hints that say no more than what changes.
write_plain_example() {
  write_example
  printf 'changes *_sold\nchanges *_views\n' > hints
}

# A lock between two tables is taken and released, so its bytes are as they were. It has no hints.
write_released_lock() {
  cat > store.c <<'C'
char before[8192] = {1}; volatile int lock = 1; char after[8192] = {1};
long browse(void) { lock++; lock--; return 0; }
C
  : > hints
}

# Usage: write_prebuilt DECLARATION. Makes prebuilt.o, which writes to a `hits` that has no symbol.
write_prebuilt() {
  echo "static $1; __attribute__((constructor)) static void hit(void) { hits++; }" |
    cc -c -fPIC -x c -o prebuilt.o -
  strip -x prebuilt.o
}

# Usage: draw SEED [OPTION]... Draws a library, and adds what it needs to $flags and $inputs.
# draw.awk says what its options are, and which files it writes.
draw() {
  drawn_from=$1
  shift
  flags="$flags $(awk -v seed="$drawn_from" -v processes="$processes" "$@" -f "$tests/draw.awk")"
  [ ! -e objects.cc ] || inputs="$inputs objects.cc -lstdc++"
}

# Usage: plan_drawn SEED [OPTION]... Draws a library and plans its layout, which has to allow for
# every write.
plan_drawn() {
  draw "$@"
  plan
  expect_all_writes_known plan
}
