// What the tests that draw their inputs share.

// Returns a number below `count`. Small numbers are drawn most, so this spreads them out.
pub fn spread(drawn: Int, count: Int) -> Int { drawn * 1021 % count }

// A variable's size, and the bytes that come before it.
pub data Slot { gap: Int, size: Int }

// Returns the variables for a default Sample, which are named v0, v1 and so on. They're laid out in
// order, until the sections are full.
pub fn laid_out(slots: [Slot]) -> List<(Text, Int, Int)> {
  var variables = List<(Text, Int, Int)>(), start = 0x2000
  for at, slot in slots {
    start += slot.gap
    if start < 0x4800 < start + slot.size { start = 0x4800 }
    if start + slot.size > 0x7000 { break }
    variables.push(("v{at}", start, slot.size))
    start += slot.size
  }

  variables
}
