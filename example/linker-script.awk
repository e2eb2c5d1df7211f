# Turns a plan into a script for GNU ld's -T, which keeps the order and each variable's offset in
# a page of 4 KiB. It needs -fdata-sections, and finds the sections as section-order.awk does.
$1 ~ /^0x/ && ($5 == ".data" || $5 == ".bss") {
  name = $NF
  sub(/.*:/, "", name)
  suffix = name == "(unnamed)" ? "" : "." name
  inputs = $5 suffix
  if ($5 == ".data") inputs = inputs " .data.rel" suffix " .data.rel.local" suffix

  if ($5 != section) {
    if (section) print "} } INSERT BEFORE " section ";"
    section = $5
    print "SECTIONS { " section ".planned : {"
  }

  offset = "(" $1 " & 0xfff)"
  print "  . = ALIGN(ABSOLUTE(.) - " offset ", 0x1000) + " offset "; *(" inputs ")"
}

END { if (section) print "} } INSERT BEFORE " section ";" }
