# Turns a plan into a script for GNU ld's -T, which keeps the order, the alignments and each
# variable's offset within a page. It needs -fdata-sections, which puts each variable in an input
# section that's named after it. It warns of whatever the plan shows that it can't place.
BEGIN {
  runtime = "*crtbegin*"  # the C runtime's object file, which wasn't compiled so

  # How the names of each section's inputs begin.
  prefixes[".data.rel.ro"] = ".data.rel.ro .data.rel.ro.local"
  prefixes[".data"] = ".data .data.rel .data.rel.local"
  prefixes[".bss"] = ".bss"

  # Where each goes in ld's own script. To ld, "before" means right after the previous section. So
  # before .data can be inside what the loader makes read-only, and before .bss is below its mark,
  # __bss_start.
  anchor[".data.rel.ro"] = "BEFORE .dynamic"
  anchor[".data"] = "BEFORE .data1"
  anchor[".bss"] = "AFTER .bss"
}

function warn(problem) {
  print "warning: " problem ", so the savings may not be reached" > "/dev/stderr"
}

function hex(text,    n, i) {
  for (i = 3; i <= length(text); i++) n = n * 16 + index("123456789abcdef", substr(text, i, 1))
  return n
}

# Returns a statement that skips to the next address that has a row's offset and alignment.
function skip_to(row,    offset, step) {
  offset = new[row] % page
  step = alignment[row] > page ? alignment[row] : page
  return sprintf(". = ALIGN(ABSOLUTE(.) - 0x%x, %.0f) + 0x%x;", offset, step, offset)
}

# Returns the input sections that may hold a row's variable. They may be named for any of its names.
function inputs_of(row,    labels, starts, i, j, name, key, input, inputs) {
  split(prefixes[section[row]], starts, " ")
  for (i = split(variable[row], labels, ", "); i > 0; i--) {
    name = labels[i]
    sub(/.*:/, "", name)
    key = section[row] " " name
    if (!(key in owner)) owner[key] = row
    if (owner[key] != row) clashes[key] = clashes[key] ", " labels[i]

    # A wildcard in a name, or the name `ro`, would take in data that has to be read-only.
    if (name ~ /[[*?"\\]/) continue
    for (j = 1; j in starts; j++) {
      input = starts[j] "." name
      if (section[row] == ".data" && input ~ /^\.data\.rel\.ro($|\.)/) continue
      if (input == ".data.rel.local") inputs = inputs " EXCLUDE_FILE(" runtime ")"
      inputs = inputs " \"" input "\""
    }
  }

  return inputs ? "*(" substr(inputs, 2) ")" : ""
}

# The runtime has a flag in .bss, and one pointer with no name in .data.
function is_the_runtimes(row) {
  if (section[row] == ".bss") return variable[row] ~ /^crtstuff\.c:completed/
  return section[row] == ".data" && variable[row] == "(unnamed)" && !pointers++
}

# ld pads the end of .bss to a whole word.
function is_padding(row) {
  return section[row] == ".bss" && old[row] == highest[".bss"] && size[row] < 8
}

# The new .data keeps that name, so that ld still puts a library's own sections after it. A
# section's alignment tells the loader where it may put the library.
function place(name, first, last,    row, unnamed) {
  printf "SECTIONS { %s : ALIGN(%.0f) {\n", name == ".bss" ? ".bss.planned" : name, widest[name]
  for (row = first; row <= last; row++) {
    if (is_the_runtimes(row)) print "  " skip_to(row) " " runtime "(" prefixes[name] ")"
    else if (variable[row] != "(unnamed)") print "  " skip_to(row) " " inputs_of(row)
    else if (!is_padding(row)) unnamed += size[row]

    # The read-only part has to end with a page, which the estimate doesn't allow for.
    if (name == ".data.rel.ro" && old[row] % alignment[row]) {
      warn("aligning " variable[row] " may add a page to what the loader makes read-only")
    }
  }

  # A section that the script doesn't place starts wherever this one ends.
  if (last < rows && !(section[last + 1] in prefixes)) print "  " skip_to(last + 1)

  # ld's own .bss is left empty, or what's in it would come between .data and the written variables.
  if (name == ".bss") print "} .bss : { *(.dynbss .bss .bss.* .gnu.linkonce.b.* COMMON)"
  print "} } INSERT " anchor[name] ";"
  if (unnamed) warn(unnamed " bytes of " name " have no name to place them by")
}

function shift(row) { return new[row] - old[row] }

# Any other section stays in one piece, and follows the one before it with no more than padding.
function leave(name, first, last,    gap, row) {
  gap = new[first] - (new[first - 1] + size[first - 1])
  row = (gap < alignment[first] || (section[first - 1] in prefixes)) ? first + 1 : first
  while (row <= last && shift(row) == shift(row - 1)) row++
  if (row <= last) warn("the script can't move " variable[row] " in the section " name)
}

# The plan gives the size of a page only as what each copy costs.
$1 == "Measured" && $4 != 0 {
  gsub(/,/, "")
  page = $(NF - 1) * 1024 / $4
}

$1 ~ /^0x/ {
  name = $5
  sub(/\.planned$/, "", name)  # The library may have been linked by an earlier plan's script.
  section[++rows] = name
  new[rows] = hex($1)
  old[rows] = hex($2)
  size[rows] = $3
  alignment[rows] = $4
  if (shift(rows)) is_moved[name] = 1
  if ($4 > widest[name]) widest[name] = $4
  if (old[rows] > highest[name]) highest[name] = old[rows]

  sub(/^.*  (quiet|may change|written) +/, "")
  variable[rows] = $0
}

END {
  # A script with no INSERT would replace ld's own, and leave nothing read-only.
  if (!rows) {
    print "SECTIONS { } INSERT AFTER .data;"
    exit
  }

  # With -z norelro, ld starts the writable segment at the offset where the one before it ended,
  # unless starting on a new page would save one. It never would if the segment ends with a page.
  print "SECTIONS { " skip_to(1) " } INSERT BEFORE .tdata;"
  print "SECTIONS { . = ALIGN(" page "); } INSERT BEFORE .stab;"

  for (first = 1; first <= rows; first = last + 1) {
    name = section[first]
    last = first
    while (section[last + 1] == name) last++

    # Unless it's writable or has a stated alignment, a plan leaves this one as ld lays it out.
    if (name == ".data.rel.ro" && !is_moved[name] && !is_moved[section[last + 1]]) continue
    if (name in prefixes) place(name, first, last)
    else leave(name, first, last)
  }

  for (key in clashes) warn("the linker can't tell apart " variable[owner[key]] clashes[key])
}
