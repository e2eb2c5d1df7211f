# Reads a plan, and then what `nm` and `size -A` print for the relinked library. It warns of each
# variable that isn't where the plan has it, of any data that the script didn't place, and of a mark
# that doesn't enclose .bss. The linker itself says nothing of those.
function warn(problem) {
  print "warning: " problem ", so the savings may not be reached" > "/dev/stderr"
}

function hex(text,    n, i) {
  for (i = 1; i <= length(text); i++) n = n * 16 + index("123456789abcdef", substr(text, i, 1))
  return n
}

# The plan gives the size of a page only as what each copy costs.
$1 == "Measured" && $4 != 0 {
  gsub(/,/, "")
  page = $(NF - 1) * 1024 / $4
}

$1 ~ /^0x/ && $NF != "(unnamed)" {
  new[++rows] = hex(substr($1, 3))
  size[rows] = $3
  alignment[rows] = $4

  # The first of a variable's names is at its start.
  sub(/^.*  (quiet|may change|written) +/, "")
  sub(/, .*/, "")
  label[rows] = $0
}

# What the script leaves, ld puts in its usual section, so there are then two of that name. This
# finds even a variable that has no symbol.
NR != FNR && rows && NF == 3 && $1 ~ /^\./ {
  sub(/\.planned$/, "", $1)
  if ($2 > 0 && sections[$1]++) warn("the script didn't place all that's in " $1)
  if ($2 > 0 && $1 == ".bss") {
    if (!bss_end || $3 < bss_start) bss_start = $3
    if ($3 + $2 > bss_end) bss_end = $3 + $2
  }

  next
}

NR != FNR && rows && NF == 3 {
  address = hex($1)
  addresses[$3, address % page] = address
  if ($3 ~ /^(__bss_start(__)?|_end|__?bss_end__)$/) marks[$3] = address  # Arm has more of them.
}

# A variable may be off by whole pages, so long as it keeps its neighbors on the page.
END {
  for (row = 1; row <= rows; row++) {
    name = label[row]
    sub(/.*:/, "", name)
    is_placed = (name, new[row] % page) in addresses
    if (is_placed) {
      address = addresses[name, new[row] % page]
      if (address % alignment[row]) is_placed = 0
      if (int(new[row] / page) == last_page && address - new[row] != last_shift) is_placed = 0
      last_page = int((new[row] + size[row] - 1) / page)
      last_shift = address - new[row]
    }

    if (!is_placed) warn(label[row] " isn't where the plan has it")
  }

  for (name in marks) {
    if (bss_end && (name ~ /start/ ? marks[name] > bss_start : marks[name] < bss_end)) {
      print "warning: " name " leaves out some of .bss, so the library may run differently" \
        > "/dev/stderr"
    }
  }
}
