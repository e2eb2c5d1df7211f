import ./samples { Sample }

// Block 0 is .data.rel.ro, and the variables are blocks 1 to 4.
fn parse_sample(text: Str) -> Hints {
  variables: List<(Text, Int, Int)> = [
    ("net.c:count", 0x2000, 4),
    ("ui.c:count", 0x2004, 4),
    ("net_state", 0x2008, 8),
    ("config", 0x2010, 32),
    ("config_flags", 0x2018, 4),
  ]

  parse(text, Blocks.of(Sample { variables }.library()))
}

fn changing(text: Str) -> List<Size> { parse_sample(text).changing.keys().sorted() }

test "finds variables by name, by file and by wildcard" {
  expect changing("") == []
  expect changing("# counters\r\n\r\n  changes\tcount  # both\r\n") == [1, 2]
  expect changing("changes ui.c:count") == [2]
  expect changing("changes net.c:*") == [1]
  expect changing("changes net*") == [3]
  expect changing("changes config_flag?\nchanges config") == [4]
}

test "the largest stated alignment wins" {
  hints = parse_sample("align count 64\nalign ui.c:count 8\nalign config_flags 8")
  expect hints.alignments.entry_list().map(entry => (entry.key, entry.value))
    == [(1, 64), (2, 64), (4, 8)]
  expect hints.changing.is_empty()
}

test "refuses a hint that it can't follow" {
  expect parse_sample("\nchanges cuont") fails BadHint { line_number: 2, problem: :no_such_name }
  expect parse_sample(
    each("count", "changes", "changes count config", "align count")
  ) fails BadHint { problem: :bad_form, .. }
  expect parse_sample(
    "align count {each("0", "-8", "24", "big", "9999999999999999999999")}"
  ) fails BadHint { problem: :bad_alignment, .. }
  expect parse_sample("align config_flags 16") fails BadHint { problem: :inside_another, .. }
}

test "`only` has the errors of a plain `align`, and no other word can stand in its place" {
  expect parse_sample("align cuont 4 only") fails BadHint { problem: :no_such_name, .. }
  expect parse_sample("align count 3 only") fails BadHint { problem: :bad_alignment, .. }
  expect parse_sample("align config_flags 16 only") fails BadHint { problem: :inside_another, .. }
  expect parse_sample(
    each(
      "align count 4 exactly",
      "align count 4 ONLY",
      "align count 4 only only",
      "changes count only",
    )
  ) fails BadHint { problem: :bad_form, .. }
}
