import ./samples { Sample }

// Block 0 is .data.rel.ro, and the variables are blocks 1 to 4.
fn parse_sample(text: Str) -> Hints {
  variables: List<(Text, Int, Int)> = [
    ("net.c:count", 0x2000, 4),
    ("ui.c:count", 0x2004, 4),
    ("net_state", 0x2008, 8),
    ("config", 0x2010, 32),
    ("config_flags", 0x2018, 4),
  ]

  parse(text, Blocks.of(Sample { variables }.library()))
}

fn Hints.blocks_with(self, behavior: Behavior) -> List<Size> {
  @behaviors.keys().filter(at => @says(at, behavior)).sorted()
}

fn changing(text: Str) -> List<Size> { parse_sample(text).blocks_with(:changes) }
fn constant(text: Str) -> List<Size> { parse_sample(text).blocks_with(:constant) }

test "finds variables by name, by file and by wildcard" {
  expect changing("") == []
  expect changing("# counters\r\n\r\n  changes\tcount  # both\r\n") == [1, 2]
  expect changing("changes ui.c:count") == [2]
  expect changing("changes net.c:*") == [1]
  expect changing("changes net*") == [3]
  expect changing("changes config_flag?\nchanges config") == [4]
}

test "`constant` finds variables as `changes` does, and has its errors" {
  pattern = each("count", "ui.c:count", "net.c:*", "net*", "confi?", "*")
  expect constant("  constant\t{pattern}  # a comment") == changing("changes {pattern}")
  expect changing("constant {pattern}") == []
  expect parse_sample("\nconstant cuont") fails BadHint { line_number: 2, problem: :no_such_name }
  expect parse_sample(
    each("constant", "constant # count", "constant count 64", "constant count config")
  ) fails BadHint { line_number: 1, problem: :bad_constant }
}

test "the last of `changes` and `constant` wins, though `constant` has to name the whole" {
  expect changing("changes *\nconstant count") == [3, 4]
  expect constant("changes *\nconstant count") == [1, 2]
  expect constant("constant count\nchanges *") == []
  expect constant("changes *\nconstant count\nchanges ui.c:*") == [1]
  expect constant("changes config_flags\nconstant config") == [4]
  expect changing("changes config\nconstant config_flags") == [4]
  expect parse_sample("constant config_flags") == Hints {}
  expect changing("constant config\nchanges config_flags") == [4]
}

test "`constant` and `align` leave each other alone" {
  aligned = parse_sample("align count 64 only")
  both = each("align count 64 only\nconstant count", "constant count\nalign count 64 only")
  expect parse_sample(both)
    == Hints { ..aligned, behaviors: parse_sample("constant count").behaviors }
}

test "the largest stated alignment wins" {
  hints = parse_sample("align count 64\nalign ui.c:count 8\nalign config_flags 8")
  expect hints.alignments.entry_list().map(entry => (entry.key, entry.value))
    == [(1, 64), (2, 64), (4, 8)]
  expect hints.behaviors.is_empty()
}

test "refuses a hint that it can't follow" {
  expect parse_sample("\nchanges cuont") fails BadHint { line_number: 2, problem: :no_such_name }
  expect parse_sample(
    each("count", "changes", "changes count config", "align count")
  ) fails BadHint { problem: :bad_form, .. }
  expect parse_sample(
    "align count {each("0", "-8", "24", "big", "9999999999999999999999")}"
  ) fails BadHint { problem: :bad_alignment, .. }
  expect parse_sample("align config_flags 16") fails BadHint { problem: :inside_another, .. }
}

test "`only` has the errors of a plain `align`, and no other word can stand in its place" {
  expect parse_sample("align cuont 4 only") fails BadHint { problem: :no_such_name, .. }
  expect parse_sample("align count 3 only") fails BadHint { problem: :bad_alignment, .. }
  expect parse_sample("align config_flags 16 only") fails BadHint { problem: :inside_another, .. }
  expect parse_sample(
    each(
      "align count 4 exactly",
      "align count 4 ONLY",
      "align count 4 only only",
      "changes count only",
    )
  ) fails BadHint { problem: :bad_form, .. }
}

// Block 0 is .data.rel.ro, and the variables follow it.
fn blocks_named(labels: [Text]) -> Blocks {
  variables = List.filled_by(labels.size, at => (labels[at], 0x2000 + 4 * at, 4))
  Blocks.of(Sample { variables }.library())
}

test "a variable that no draft could name is never taken for a constant" {
  expect parse("constant *", blocks_named(["", "count"])).blocks_with(:constant) == [2]
}

fn first_naming(labels: List<Text>) -> (Text, Int)? {
  naming = try namings([1], blocks_named(labels))[0]
  (naming.pattern, naming.other_count)
}

test "a drafted name has ? for what a hint can't hold, and counts the other variables it matches" {
  expect first_naming(["net.c:count", "ui.c:count", "count"]) == ("net.c:count", 0)
  expect first_naming(["count", "net.c:count", "ui.c:count"]) == ("count", 2)
  expect first_naming(["my shop.c:hits", "my_shop.c:hits", "hits"]) == ("my?shop.c:hits", 1)
  expect first_naming(["a#*?\t\n\u{1b}\u{202e}é["]) == ("a???????é[", 0)
  expect first_naming([`src\a.c:n`, "src/a.c:n"]) == (`src\a.c:n`, 0)
  expect first_naming([`src\a b.c:n`]) == ("src?a?b.c:n", 0)
  expect first_naming([""]) is none
}

const awkward: List<Text> = ["a", "b", ":", " ", "#", "*", "?", "\\", "\r", "\n", "é", "\u{feff}"]
type Spelling = List<u8> where 1 <= it.size <= 4
type Spellings = List<Spelling> where it.size <= 12

test "a drafted name is accepted, and names its variable and just as many others as it says" (
  spellings: Spellings,
) {
  blocks = blocks_named(
    spellings.map(picks => picks.map(pick => awkward[Int(pick) % awkward.size]).join(""))
  )

  for at, found in namings(List.filled_by(blocks.all.size, at => at), blocks) {
    expect (found is none) == blocks.all[at].symbols.all(symbol => symbol.label() == "")
    naming = found else continue
    named = parse("changes {naming.pattern}  # a comment", blocks).blocks_with(:changes)
    expect named.has(at) and named.size == 1 + naming.other_count
  }
}

// Names may overlap in any way. Each is a letter and its position, so a wildcard can match several.
type Byte = Int where 0 <= it <= 7
data DrawnName { is_a: Bool, first: Byte, last: Byte }
type DrawnNames = List<DrawnName> where 1 <= it.size <= 6
data DrawnLine { behavior: Behavior, name: u8, by_letter: Bool }

test "a variable is constant only if one line says so of every byte, and changes if any does" (
  drawn: DrawnNames,
  lines: List<DrawnLine>,
) {
  variables = List.filled_by(drawn.size, at => {
    DrawnName { is_a, first, last } = drawn[at]
    ("{if is_a { "a" } else { "b" }}{at}", 0x2000 + min(first, last), (last - first).abs() + 1)
  })

  blocks = Blocks.of(Sample { variables }.library())
  var text = "", expected = Map<Size, Behavior>()
  for line in lines {
    name = variables[Int(line.name) % variables.size].0
    prefix = if line.by_letter { name[..1] } else { name[..] }
    text.add("{line.behavior.name} {prefix}{if line.by_letter { "*" } else { "" }}\n")

    matched = variables.filter(each => each.0.starts_with(prefix))
    spoken_for = matched.flat_map(((_, start, size)) => List.filled_by(size, at => start + at))
    for at, block in blocks.all {
      count = Set.of(spoken_for).count(byte => block.span.has(byte))
      least = if line.behavior == :constant { block.span.size() } else { 1 }
      if count >= least { expected[at] = line.behavior }
    }
  }

  expect parse(text, blocks).behaviors == expected
}
