# Turns a plan into a file for gold's --section-ordering-file. With -fdata-sections, each variable is
# in a section that's named after it. The C runtime wasn't compiled so: its flag is in .bss, and its
# unnamed pointer is in .data.rel.local.
#
# gold goes by the last line that names a section. So a variable that's called `rel` mustn't lose
# its own to what has no name, and one that's called `local` mustn't take the runtime's.
function list(suffix,    is_taken) {
  print section suffix
  if (section != ".data") return

  is_taken = (suffix == "" && (".rel" in listed)) || (suffix == ".local" && ("" in listed))
  listed[suffix] = 1
  if (!is_taken) print ".data.rel" suffix
  print ".data.rel.local" suffix
}

$1 ~ /^0x/ && ($5 == ".data" || $5 == ".bss") {
  section = $5
  sub(/^.*  (quiet|may change|written) +/, "")
  if ($0 == "(unnamed)") {
    list("")
    next
  }

  if ($0 ~ /^crtstuff\.c:completed/) list("")

  # The section may be named for any of a variable's names.
  for (i = split($0, labels, ", "); i > 0; i--) {
    name = labels[i]
    sub(/.*:/, "", name)
    list("." name)

    key = section " " name
    if (!(key in owner)) {
      owner[key] = NR
      first_label[key] = labels[i]
    }

    if (owner[key] != NR) clashes[key] = clashes[key] ", " labels[i]
  }
}

END {
  for (key in clashes) {
    problem = "the linker can't tell apart " first_label[key] clashes[key]
    print "warning: " problem ", so the savings may not be reached" > "/dev/stderr"
  }
}
