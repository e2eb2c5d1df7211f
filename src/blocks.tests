import ./samples { Sample }

// Describes the blocks of .data.
fn data_blocks(sample: Sample) -> List<Text> {
  Blocks.of(sample.library()).all.filter(block => block.section == 1).map(block => {
    names = block.symbols.map(symbol => symbol.name).join("=")
    "{names}@{block.span.start.hex(4)}+{block.span.size()}/{block.alignment}"
  })
}

test "a gap is padding only if the next variable's alignment explains it" {
  sample = Sample { variables: [("b", 0x2010, 4), ("a", 0x2000, 1), ("c", 0x2024, 0x27dc)] }
  expect data_blocks(sample) == ["a@2000+1/32", "b@2010+4/16", "@2014+16/4", "c@2024+10204/4"]
  expect data_blocks(Sample { ..sample, is_stripped: true })[1] == "@2001+15/1"
  expect data_blocks(Sample { ..sample, relocations: [0x2008] })[1] == "@2001+15/1"
}

test "symbols that overlap are one variable" {
  sample = Sample {
    variables: [("field", 0x2000, 4), ("whole", 0x2000, 16), ("alias", 0x2000, 16)],
  }

  expect data_blocks(sample) == ["whole=alias=field@2000+16/32", "@2010+10224/16"]
}

test "a variable that crosses a boundary is on both pages" {
  blocks = Blocks.of(Sample { variables: [("a", 0x2000, 0x1001), ("b", 0x3001, 0xfff)] }.library())
  expect blocks.on_page(2, 4096) == (1, 2)
  expect blocks.on_page(3, 4096) == (1, 3)
  expect blocks.on_page(4, 4096) == (3, 5)  // the rest of .data, and .bss
  expect blocks.on_page(7, 4096) == (5, 5)
}

type Offset = Int where 0 <= it < 100
type Length = Int where 1 <= it <= 20

test "every symbol is inside exactly one block, which has its name" (
  places: List<(Offset, Length)>,
) {
  variables = places.map(((offset, size)) => ("v{offset}_{size}", 0x2fd0 + offset, Int(size)))
  library = Sample { variables }.library()
  blocks = Blocks.of(library).all
  expect blocks.sum(block => block.symbols.size) == places.size
  for symbol in library.symbols {
    expect blocks.count(block => block.span.covers(symbol.span) and block.symbols.has(symbol)) == 1
  }
}
