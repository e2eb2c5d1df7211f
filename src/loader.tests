import ./blocks { Blocks }
import ./samples { Sample }

test "the later pages of a copied variable are never compared, but only some are `relocated`" {
  (start, is_constant, expected) =
    each((0x4800, false, true), (0x4800, true, true), (0x2000, true, true), (0x2000, false, false))

  sample = Sample { variables: [("table", start, 0x2000)], typed_relocations: [(start, 5)] }
  library = sample.library()
  blocks = Blocks.of(library)
  block = blocks.all.first_where(each => not each.is_unnamed()) else panic("the table is a block")
  expect is_relocated(Span { start, end: start + 0x800 }, block, is_constant, library)

  later = Span { start: start + 0x1800, end: start + 0x2000 }
  expect is_relocated(later, block, is_constant, library) == expected

  original = List.filled(later.size(), u8(0))
  var memory = List.filled(later.size(), u8(1))
  undo_loader_writes(edit memory, original, later, library)
  expect memory == original
}
