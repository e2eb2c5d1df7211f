# Turns a plan into a file for gold's --section-ordering-file. With -fdata-sections, each variable is
# in a section that's named after it. The C runtime's unnamed pointer is in .data.rel.local.
$1 ~ /^0x/ && ($5 == ".data" || $5 == ".bss") {
  name = $NF
  sub(/.*:/, "", name)
  suffix = name == "(unnamed)" ? "" : "." name
  print $5 suffix
  if ($5 == ".data") print ".data.rel" suffix "\n.data.rel.local" suffix
}
