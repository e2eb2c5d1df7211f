import ./samples { Sample }

fn parse_bytes(bytes: [u8]) -> Library {
  parse(bytes.size, (offset, size) => copy bytes[offset..offset + size])
}

fn with_byte(at: Int, byte: u8) -> List<u8> {
  var bytes = Sample {}.bytes()
  bytes[at] = byte
  bytes
}

test "reads the segments and the writable sections, of 32 or 64 bits" {
  library = parse_bytes(Sample { word_size: each(4, 8) }.bytes())
  expect library.segments.map(segment => segment.is_executable) == [true, false]
  expect library.segments[1] == Segment {
    span: Span { start: 0x1f00, end: 0x7000 },
    file_offset: 0xf00,
    file_size: 0x2900,
    is_writable: true,
    is_executable: false,
  }

  expect library.relro == Span { start: 0x1f00, end: 0x2000 }
  expect library.sections.map(section => section.name) == [".data.rel.ro", ".data", ".bss"]
  expect library.sections[2] == Section {
    name: ".bss",
    span: Span { start: 0x4800, end: 0x7000 },
    alignment: 32,
    is_zero_filled: true,
  }
}

test "says what's wrong with a file that it can't use" {
  expect parse_bytes(each("", "#!/bin/sh\n")) fails Problem.not_elf
  expect parse_bytes(with_byte(5, 2)) fails Problem.big_endian
  expect parse_bytes(with_byte(16, 1)) fails Problem.not_loadable
  expect parse_bytes(with_byte(60, 0)) fails Problem.no_sections

  data_segment = 64 + 56
  expect parse_bytes(with_byte(data_segment + 4, 4)) fails Problem.bad_section      // read-only
  expect parse_bytes(with_byte(data_segment + 47, 0xff)) fails Problem.bad_segment  // too large
}

test "a file that's cut short anywhere is refused" {
  bytes = Sample {}.bytes()
  for size in 6..bytes.size { expect parse_bytes(bytes[..size]) fails Problem.truncated }
}

test "a file with a damaged byte is refused, or its sections are still in its segments" {
  bytes = Sample {}.bytes()
  for at in 0..bytes.size {
    for byte in [u8(0), 1, 0x7f, 0xff] {
      var damaged = copy bytes
      damaged[at] = byte
      library = parse_bytes(damaged) catch Problem(_) { continue }
      for section in library.sections {
        expect library.segments.any(segment => segment.span.covers(section.span))
      }
    }
  }
}
