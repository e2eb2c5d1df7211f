# Turns a plan into a script for GNU ld's -T, which keeps the order and each variable's offset in
# a page of 4 KiB. It needs -fdata-sections, which puts each variable in an input section that's
# named after it. It warns of whatever the plan shows that it can't place.
BEGIN {
  # How the names of each section's inputs begin.
  prefixes[".data"] = ".data .data.rel .data.rel.local"
  prefixes[".bss"] = ".bss"

  # What each goes before, in ld's own script. To ld that means right after the previous section,
  # so "before .data" can be inside what the loader makes read-only.
  anchor[".data"] = ".data1"
  anchor[".bss"] = ".bss"
}

function warn(problem) {
  print "warning: " problem ", so the savings may not be reached" > "/dev/stderr"
}

# Returns a statement that skips to the next address that has a row's offset.
function skip_to(row,    offset) {
  offset = "(" new[row] " & 0xfff)"
  return ". = ALIGN(ABSOLUTE(.) - " offset ", 0x1000) + " offset ";"
}

# Returns the input sections that may hold a row's variable. They may be named for any of its names.
function inputs_of(row,    labels, starts, i, j, name, key, input, inputs) {
  if (variable[row] == "(unnamed)") return "*(" prefixes[section[row]] ")"

  split(prefixes[section[row]], starts, " ")
  for (i = split(variable[row], labels, ", "); i > 0; i--) {
    name = labels[i]
    sub(/.*:/, "", name)
    key = section[row] " " name
    if (!(key in owner)) owner[key] = row
    if (owner[key] != row) clashes[key] = clashes[key] ", " labels[i]

    # A wildcard in a name, or the name `ro`, would take in data that has to be read-only.
    if (name ~ /[[*?"\\]/) continue
    for (j = 1; j in starts; j++) {
      input = starts[j] "." name
      if (input !~ /^\.data\.rel\.ro($|\.)/) inputs = inputs " \"" input "\""
    }
  }

  return inputs ? "*(" substr(inputs, 2) ")" : ""
}

# The new .data keeps that name, so that ld still puts a library's own sections after it.
function place(name, first, last,    opening, row) {
  opening = name == ".bss" ? "PROVIDE(__bss_start = .); .bss.planned" : name
  print "SECTIONS { " opening " : {"
  for (row = first; row <= last; row++) print "  " skip_to(row) " " inputs_of(row)
  print "} } INSERT BEFORE " anchor[name] ";"
}

$1 ~ /^0x/ {
  section[++rows] = $5
  new[rows] = $1
  sub(/^.*  (quiet|may change|written) +/, "")
  variable[rows] = $0
}

END {
  # A script with no INSERT would replace ld's own, and leave nothing read-only.
  if (!rows) print "SECTIONS { } INSERT AFTER .data;"

  for (first = 1; first <= rows; first = last + 1) {
    name = section[first]
    last = first
    while (section[last + 1] == name) last++
    if (name in prefixes) place(name, first, last)
  }

  for (key in clashes) warn("the linker can't tell apart " variable[owner[key]] clashes[key])
}
