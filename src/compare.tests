import ./samples { Sample }

// Returns the names that differ on each page of .data, if just these bytes have changed.
fn differing(sample: Sample, changed: [Int]) -> List<Text> {
  library = sample.library()
  blocks = Blocks.of(library)
  piece = Span { start: 0x2000, end: 0x4800 }
  original = List.filled_by(piece.size(), at => u8.wrap(at))
  var memory = copy original
  for address in changed { memory[address - piece.start] ^= 0x80 }

  differing_rows(piece, memory, original, 4096, blocks, library).map(row => {
    "{blocks.all[row.block].symbols.first()?.name else "unnamed"} on {row.page}"
  })
}

test "a variable differs just on the page of a byte of its own" {
  sample = Sample { variables: [("a", 0x2000, 4), ("b", 0x2004, 0x1000), ("c", 0x3008, 4)] }
  expect differing(sample, []) == []
  expect differing(sample, [each(0x2000, 0x2003)]) == ["a on 2"]
  expect differing(sample, [each(0x2004, 0x2fff)]) == ["b on 2"]
  expect differing(sample, [0x2fff, 0x3000, 0x3003]) == ["b on 2", "b on 3"]
  expect differing(sample, [0x3004, 0x3007]) == []  // padding
  expect differing(sample, [0x47ff]) == ["unnamed on 4"]
}

test "the loader's bytes aren't compared, but the rest of their variable is" {
  sample = Sample {
    variables: [("first", 0x2000, 8), ("shop", 0x2ff8, 16), ("copied", 0x3008, 30)],
    relocations: [0x1ffc, 0x2ffc],
    typed_relocations: [(0x3008, 5)],
  }

  expect differing(sample, range_of(0x2000, 0x2004) + range_of(0x2ffc, 0x3004)) == []
  expect differing(sample, range_of(0x3008, 0x3026)) == []
  expect differing(sample, [0x2004]) == ["first on 2"]
  expect differing(sample, [0x2ffb]) == ["shop on 2"]
  expect differing(sample, [0x3004]) == ["shop on 3"]
  expect differing(sample, [0x3026]) == ["unnamed on 3"]
}

fn range_of(start: Int, end: Int) -> List<Int> { List.filled_by(end - start, at => start + at) }

test "a process counts once for a variable, on however many pages it differs" {
  (low, high) = (Row { page: 2, block: 1 }, Row { page: 3, block: 1 })
  var found = Differences {}
  found.add_process(Set.of([low, high]))
  found.add_process(Set())
  found.add_process(Set.of([high]))
  expect found
    == Differences { by_block: Map.of_pairs([(1, 2)]), by_row: Map.of_pairs([(low, 1), (high, 2)]) }
}
