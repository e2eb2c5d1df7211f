import ./hints
import ./samples { Sample }
import ./suspects

// .data has a, b and c on page 2, d and e on page 3, and f on page 4. .bss is all one variable.
const sample = Sample {
  variables: [
    ("a", 0x2000, 8),
    ("b", 0x2008, 0xff0),
    ("c", 0x2ff8, 8),
    ("d", 0x3000, 8),
    ("e", 0x3008, 0xff8),
    ("f", 0x4000, 0x800),
    ("buffer", 0x4800, 0x2800),
  ],
}

// Counts the copies once the named variables have moved to these addresses.
fn copies(from: Sample, hint_text: Str, owners: [List<Address>], moves: [(Str, Int)]) -> Int {
  library = from.library()
  blocks = Blocks.of(library)
  places = blocks.all.map(block => {
    move = moves.first_where(((name, _)) => block.symbols.any(symbol => symbol.name == name))
    Span.sized(move?.1 else block.span.start, block.span.size()) else panic("it fits")
  })

  pages = suspects.copied_pages(owners, 4096, blocks, library, hints.parse(hint_text, blocks))
  copies_after(places, owners, pages, blocks, library, 4096)
}

test "variables that are brought together cost each owner one page" {
  owners: List<List<Address>> = [[2, 3], [3], []]
  expect copies(sample, "changes a\nchanges d", owners, []) == 3
  expect copies(sample, "changes a\nchanges d", owners, [("a", 0x3800)]) == 2
}

test "a variable that's moved across a boundary may cost both pages" {
  expect copies(sample, "changes a", [[2]], [("a", 0x2ffc)]) == 2
}

test "only the part of a large variable that was copied counts" {
  expect copies(sample, "changes buffer", [[6]], [("buffer", 0x5800)]) == 1
}

test "anything on a page that nothing explains may have been written" {
  expect copies(sample, "", [[2]], [("a", 0x8000), ("c", 0x9000)]) == 3
}

test "a constant isn't written on a page that nothing explains, unless all that's there is one" {
  moves: List<(Str, Int)> = [("a", 0x8000), ("c", 0x9000)]
  expect copies(sample, "constant a", [[2]], moves) == 2
  expect copies(sample, "constant a\nconstant b", [[2]], moves) == 1
  expect copies(sample, "constant *", [[2]], moves) == 3

  // Here the loader, or data that has no name, can be the writer.
  expect copies(sample, "constant *", [[4]], [("buffer", 0x8000)]) == 1
  expect copies(Sample { variables: [("a", 0x2000, 8)] }, "constant a", [[2]], moves) == 1
}

test "a constant that the loader writes is still written" {
  relocated = Sample { ..sample, relocations: [0x2ff8] }
  expect copies(relocated, "changes a\nconstant c", [[2]], [("c", 0x9000)]) == 2
}

test "a relocated variable is written, even if it's not said to change" {
  relocated = Sample { ..sample, relocations: [0x2ff8] }
  expect copies(relocated, "changes a", [[2]], [("c", 0x9000)]) == 2

  // This pointer is in a packed structure, and has half of its bytes on each page.
  packed = Sample { variables: [("a", 0x2000, 0x1004), ("b", 0x3004, 4)], relocations: [0x2ffc] }
  expect packed.library().relocates(Span { start: 0x3000, end: 0x3004 })
}

test "a relocation in .bss stands for a copy of the whole variable" {
  variables: List<(Text, Int, Int)> = [("copied", 0x4800, 0x1000), ("counter", 0x5800, 4)]
  program = Sample { variables: variables + [("rest", 0x5804, 0x17fc)], relocations: [0x4800] }
  expect copies(program, "changes counter", [[4, 5]], [("counter", 0x4000)]) == 2
}

test "data that has no name can't be hinted, so it may have been written" {
  expect copies(Sample { variables: [("a", 0x2000, 8)] }, "changes a", [[2]], [("a", 0x3000)]) == 2
}

test "the loader's write follows the end of .data" {
  expect copies(sample, "", [[4]], []) == 1
  expect copies(sample, "changes a", [[2, 4]], [("a", 0x5000)]) == 1
  expect copies(sample, "", [[4]], [("f", 0x4800)]) == 0
}
