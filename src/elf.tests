import ./samples { Area, Sample }

fn parse_bytes(bytes: [u8]) -> Library {
  parse(bytes.size, (offset, size) => copy bytes[offset..offset + size])
}

fn full_sample(word_size: Int) -> Sample {
  Sample {
    word_size,
    variables: [("a.c:count", 0x2000, 4), ("ring", 0x4800, 0x2800), ("marker", 0x2004, 0)],
    relocations: [0x3000, 0x1f00],
    packed_relocations: [0x2100, 0b1011, 0b11],
  }
}

fn with_byte(at: Int, byte: u8) -> List<u8> {
  var bytes = Sample {}.bytes()
  bytes[at] = byte
  bytes
}

test "reads the segments and the writable sections, of 32 or 64 bits" {
  library = parse_bytes(Sample { word_size: each(4, 8) }.bytes())
  expect library.segments.map(segment => segment.is_executable) == [true, false]
  expect library.segments[1] == Segment {
    span: Span { start: 0x1f00, end: 0x7000 },
    file_offset: 0xf00,
    file_size: 0x2900,
    is_writable: true,
    is_executable: false,
  }

  expect library.relro == Span { start: 0x1f00, end: 0x2000 }
  expect library.sections.map(section => section.name) == [".data.rel.ro", ".data", ".bss"]
  expect library.sections[2] == Section {
    name: ".bss",
    span: Span { start: 0x4800, end: 0x7000 },
    alignment: 32,
    is_zero_filled: true,
  }
}

test "reads the variables, and leaves out functions, thread-locals and names with no bytes" {
  library = parse_bytes(full_sample(each(4, 8)).bytes())
  expect not library.is_stripped and library.marks == [0x2004]
  expect library.symbols == [
    Symbol { name: "count", source_file: "a.c", span: Span { start: 0x2000, end: 0x2004 } },
    Symbol { name: "ring", source_file: none, span: Span { start: 0x4800, end: 0x7000 } },
  ]
}

test "a stripped library still has its exported variables" {
  library = parse_bytes(Sample { variables: [("ring", 0x4800, 8)], is_stripped: true }.bytes())
  expect library.is_stripped and library.symbols.map(symbol => symbol.name) == ["ring"]
}

test "a table that has lost its static variables counts as stripped" {
  sample = Sample { variables: [("ring", 0x4800, 8)], has_runtime_flag: false }
  expect parse_bytes(sample.bytes()).is_stripped
  expect not parse_bytes(Sample { ..sample, variables: [("a.c:n", 0x2000, 4)] }.bytes()).is_stripped
}

test "reads plain and packed relocations" {
  expect parse_bytes(full_sample(8).bytes()).relocations
    == [0x1f00, 0x2100, 0x2108, 0x2118, 0x2300, 0x3000]
  expect parse_bytes(full_sample(4).bytes()).relocations
    == [0x1f00, 0x2100, 0x2104, 0x210c, 0x2180, 0x3000]
}

test "a copied variable and a thread-local one's descriptor are written past their first word" {
  (machine, word_size, copy_type, descriptor_type) =
    each((62, 8, 5, 36), (3, 4, 5, 41), (183, 8, 1024, 1031))
  symbol = if word_size == 8 { 7 << 32 } else { 7 << 8 }
  library = Sample {
    machine,
    word_size,
    variables: [("table", 0x1f00, 30), ("list_head", 0x2000, 24)],
    typed_relocations: [
      (0x1f00, symbol + copy_type),
      (0x1f80, symbol + descriptor_type),
      (0x2000, symbol + 1),
    ],
  }.library()

  expect library.relocations == [0x1f00, 0x1f80, 0x2000]
  expect library.wide_writes
    == [Span { start: 0x1f80, end: 0x1f80 + 2 * word_size }, Span { start: 0x1f00, end: 0x1f1e }]
}

test "the loader also writes to .dynamic, and to the start of .got.plt if that has slots" {
  word = each(4, 8)
  sample = Sample {
    word_size: word,
    sections: [Area { name: ".dynamic", start: 0x2000, size: 8 * word, file_size: 8 * word }],
    dynamic: [3, 0x3000, 23, 0x500, 0, 0, 6, 0],
  }

  expect parse_bytes(sample.bytes()).relocations
    == [0x2000 + word, 0x2000 + 3 * word, 0x3000, 0x3000 + word, 0x3000 + 2 * word]
  expect parse_bytes(
    Sample { ..sample, dynamic: [3, 0x3000, 0, 0, 23, 0, 0, 0] }.bytes()
  ).relocations == [0x2000 + word]
}

test "says what's wrong with a file that it can't use" {
  expect parse_bytes(each("", "#!/bin/sh\n")) fails Problem.not_elf
  expect parse_bytes(with_byte(5, 2)) fails Problem.big_endian
  expect parse_bytes(with_byte(16, 1)) fails Problem.not_loadable
  expect parse_bytes(with_byte(60, 0)) fails Problem.no_sections
  expect parse_bytes(Sample { variables: [("long", 0x47ff, 2)] }.bytes()) fails Problem.bad_symbol

  data_segment = 64 + 56
  expect parse_bytes(with_byte(data_segment + 4, 4)) fails Problem.bad_section      // read-only
  expect parse_bytes(with_byte(data_segment + 47, 0xff)) fails Problem.bad_segment  // too large
}

test "a file that's cut short anywhere is refused" {
  bytes = full_sample(each(4, 8)).bytes()
  for size in 6..bytes.size { expect parse_bytes(bytes[..size]) fails Problem.truncated }
}

test "a file with a damaged byte is refused, or its sections are still in its segments" {
  bytes = full_sample(each(4, 8)).bytes()
  for at in 0..bytes.size {
    for byte in [u8(0), 1, 0x7f, 0xff] {
      var damaged = copy bytes
      damaged[at] = byte
      library = parse_bytes(damaged) catch Problem(_) { continue }
      for section in library.sections {
        expect library.segments.any(segment => segment.span.covers(section.span))
      }
    }
  }
}
