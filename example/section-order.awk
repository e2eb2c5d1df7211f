# Turns a plan into a file for gold's --section-ordering-file. With -fdata-sections, each variable is
# in a section that's named after it. The C runtime's unnamed pointer is in .data.rel.local.
function list(suffix) {
  print section suffix
  if (section == ".data") print ".data.rel" suffix "\n.data.rel.local" suffix
}

$1 ~ /^0x/ && ($5 == ".data" || $5 == ".bss") {
  section = $5
  sub(/^.*  (quiet|may change|written) +/, "")
  if ($0 == "(unnamed)") {
    list("")
    next
  }

  # The section may be named for any of a variable's names.
  for (i = split($0, labels, ", "); i > 0; i--) {
    name = labels[i]
    sub(/.*:/, "", name)
    list("." name)

    key = section " " name
    if (!(key in owner)) {
      owner[key] = NR
      first_label[key] = labels[i]
    }

    if (owner[key] != NR) clashes[key] = clashes[key] ", " labels[i]
  }
}

END {
  for (key in clashes) {
    problem = "the linker can't tell apart " first_label[key] clashes[key]
    print "warning: " problem ", so the savings may not be reached" > "/dev/stderr"
  }
}
