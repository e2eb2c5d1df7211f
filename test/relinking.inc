# Applies the plan in the file `plan` as README.md says, and checks what comes of it. It needs
# harness.inc. The helpers of the relinked library, libnew.so, take the old ones' place.
#
# These files are written:
#   layout.ld, order  the linker's input, for each way
#   warnings          all that awk, the compiler and the linker said on the way
#   old_protections   what `protections` printed for the old library
#   relinked          what `pages` prints for the new library

# Prints what the last helper may do with each function and variable, and with the loader's tables.
protections() {
  {
    nm -S "$library" 2> /dev/null | awk 'NF == 4 { print $1, $4 }'
    objdump -h "$library" | awk '$2 ~ /^\.(got|dynamic|init_array)$/ { print $4, $2 }'
  } | awk -v library="/$library" '
    function hex(text,    n, i) {
      for (i = 1; i <= length(text); i++) n = n * 16 + index("123456789abcdef", substr(text, i, 1))
      return n
    }
    NR == FNR {
      split($1, range, "-")
      end[NR] = hex(range[2])
      allowed[NR] = $2
      if (!base && index($NF, library)) base = hex(range[1])
      next
    }
    {
      for (at = 1; end[at] <= base + hex($1); at++);
      print $2, allowed[at]
    }' "/proc/$pid/maps" - | sort
}

# Usage: relink INPUT... The new library has to run, and be protected as the one that it replaces.
relink() {
  protections > old_protections
  load libnew.so "$@"
  protections | expect_same old_protections -
  measure pages
  mv out relinked
}

# Usage: apply_script [INPUT]... The script's flag comes before $inputs, as in README.md, unless
# this is given all that's to be linked, with the flag among it.
apply_script() {
  [ $# -gt 0 ] || set -- -Wl,-T,layout.ld $inputs
  awk -f "$example/linker-script.awk" plan > layout.ld 2> warnings
  relink "$@"
  { nm libnew.so; size -A libnew.so; } 2>> warnings |
    awk -f "$example/check-layout.awk" plan - 2>> warnings
}

apply_order() {
  awk -f "$example/section-order.awk" plan > order 2> warnings
  relink -Wl,--section-ordering-file=order $inputs
}

# Usage: expect_savings [SAVED]. There's no warning, and the plan's savings are reached, by all the
# helpers or else by the number of copies that's given.
expect_savings() {
  saved=${1:-$(($(copies_in plan) - $(copies_in relinked)))}
  promised=$(($(copies_in plan) - $(estimate_in plan)))
  [ "$saved" -ge "$promised" ] || fail "$saved copies were saved, but $promised were promised"
  [ ! -s warnings ] || fail "there was a warning: $(cat warnings)"
}

# Usage: expect_warning PATTERN
expect_warning() {
  grep -q -- "$1.*the savings may not be reached" warnings ||
    fail "there's no warning of '$1': $(cat warnings)"
}

# Usage: expect_savings_or_warning [SAVED]. A warning will only do if the file `obstacles` gives a
# reason for one, as draw.awk has it do.
expect_savings_or_warning() {
  if [ -s obstacles ] && [ -s warnings ]; then expect_warning ""; else expect_savings "$@"; fi
}

# The named variables of .data and .bss have to be in the plan's order.
expect_order() {
  misplaced=$(nm -n -f sysv libnew.so | tr '|' ' ' | awk 'NR == FNR { rank[$NF, $1] = NR; next }
    $1 ~ /^0x/ && ($5 == ".data" || $5 == ".bss") && $NF != "(unnamed)" {
      name = $NF
      sub(/.*:/, "", name)
      if (!(($5, name) in rank) || rank[$5, name] < previous) print name
      previous = rank[$5, name]
    }' - plan)
  [ -z "$misplaced" ] || fail "these came too early:" $misplaced
}

# Usage: is_aligned NAME BYTES. It goes by the last helper's address, and not just the file's.
is_aligned() {
  address=$(nm "$library" | awk -v name="$1" '$3 == name { print $1 }')
  [ $((($(base_address) + 0x$address) % $2)) = 0 ]
}

# Usage: expect_aligned NAME BYTES
expect_aligned() { is_aligned "$1" "$2" || fail "$1 isn't aligned to $2"; }

# Each variable has to have the alignments that `hints` states.
expect_stated_alignments() {
  while read -r kind name bytes _; do
    [ "$kind" != align ] || expect_aligned "$name" "$bytes"
  done < hints
}

# Usage: check_script [INPUT]... Applies a drawn library's plan by the script. Whatever the plan
# says, the library has to run, and all that's in it has to be just as writable as it was. It also
# has to give the savings, unless there's an obstacle that README.md names, and a warning of it. And
# each variable that a script can place has to get the alignment that a hint states.
check_script() {
  apply_script "$@"
  expect_savings_or_warning
  [ "$(estimate_in plan)" -ge "$(copies_in plan)" ] || expect_stated_alignments
}
