// Writes small ELF files for the tests. Each has code on page 0. By default it has .data.rel.ro on
// page 1, .data from 0x2000 to 0x4800, and .bss from there to 0x7000. The data is a page lower in
// the file.
import ./elf

// A writable section or segment. What's past its first `file_size` bytes is zeros.
pub data Area { name: Text = "", start: Int, size: Int, file_size: Int, alignment: Int = 32 }

pub data Sample {
  word_size: Int = 8,
  machine: Int = 62,  // x86-64
  segments: List<Area> = [Area { start: 0x1f00, size: 0x5100, file_size: 0x2900 }],
  relro: (Int, Int) = (0x1f00, 0x100),  // its address and its size, which is 0 if there's none
  sections: List<Area> = [
    Area { name: ".data.rel.ro", start: 0x1f00, size: 0x100, file_size: 0x100 },
    Area { name: ".data", start: 0x2000, size: 0x2800, file_size: 0x2800 },
    Area { name: ".bss", start: 0x4800, size: 0x2800, file_size: 0 },
  ],
  // Each has a name, an address and a size. One that's named "a.c:count" is static in a.c.
  variables: List<(Text, Int, Int)> = [],
  relocations: List<Int> = [],
  typed_relocations: List<(Int, Int)> = [],  // each has an address, and its symbol and type
  packed_relocations: List<Int> = [],  // the words of a RELR table
  dynamic: List<Int> = [],  // the words of the section named .dynamic, if there is one
  is_stripped: Bool = false,
  has_runtime_flag: Bool = true,  // it's put in .text, to keep it out of the way
}

// A section's header and its bytes. Only a table has any bytes in the file.
data Part {
  name: Text,
  kind: Int,
  flags: Int = 0,
  address: Int = 0,
  size: Int = 0,
  alignment: Int = 32,
  bytes: List<u8> = [],
}

// Writes each (size, value) with its lowest byte first.
fn packed(fields: [(Int, Int)]) -> List<u8> {
  fields.flat_map(((size, value)) => copy u64(value).le_bytes()[..size])
}

fn Sample.segment(self, kind: Int, flags: Int, at: Int, file_size: Int, size: Int) -> List<u8> {
  place = [max(at - 0x1000, 0), at, at, file_size, size].map(value => (@word_size, value))
  if @word_size == 8 {
    packed([(4, kind), (4, flags)]) + packed(place) + packed([(8, 0x1000)])
  } else {
    packed([(4, kind)]) + packed(place) + packed([(4, flags), (4, 0x1000)])
  }
}

fn Sample.symbol(self, name: Int, info: Int, section: Int, at: Int, size: Int) -> List<u8> {
  if @word_size == 8 {
    packed([(4, name), (2, info), (2, section), (8, at), (8, size)])
  } else {
    packed([(4, name), (4, at), (4, size), (2, info), (2, section)])
  }
}

// Returns the symbols and their names. The first few aren't variables in writable sections.
fn Sample.symbol_tables(self) -> (List<u8>, List<u8>) {
  var symbols = @symbol(0, 0, 0, 0, 0) + @symbol(0, 0x12, 1, 0x400, 16) + @symbol(0, 0x16, 2, 0, 4)
  if @has_runtime_flag { symbols += @symbol(1, 1, 1, 0x410, 1) }

  var names = concat([[0], "completed.0", [0]])
  for (label, at, size) in @variables {
    (before, after) = label.cut(':')
    if after is not none {
      symbols += @symbol(names.size, 4, 0xfff1, 0, 0)
      names += concat([before, [0]])
    }

    section = 2 + @sections.count(area => area.start <= at)
    symbols += @symbol(names.size, if after is none { 0x11 } else { 1 }, section, at, size)
    names += concat([after else before, [0]])
  }

  (symbols, names)
}

fn Sample.parts(self) -> List<Part> {
  word = @word_size
  (symbols, names) = @symbol_tables()
  typed = @relocations.map(at => (at, 8)) + @typed_relocations
  relocations = if word == 8 {
    Part {
      name: ".rela.dyn",
      kind: 4,
      flags: 2,
      bytes: typed.flat_map(((at, info)) => packed([(8, at), (8, info), (8, 0)])),
    }
  } else {
    Part {
      name: ".rel.dyn",
      kind: 9,
      flags: 2,
      bytes: typed.flat_map(((at, info)) => packed([(4, at), (4, info)])),
    }
  }

  writable = @sections.map(area => Part {
    name: area.name,
    kind: if area.name == ".dynamic" { 6 } else if area.file_size == 0 { 8 } else { 1 },
    flags: 3,
    address: area.start,
    size: area.size,
    alignment: area.alignment,
    bytes: if area.name == ".dynamic" { packed(@dynamic.map(entry => (word, entry))) } else { [] },
  })

  before: List<Part> = [
    Part { name: "", kind: 0 },
    Part { name: ".text", kind: 1, flags: 6, address: 0x400, size: 0x100 },
    Part { name: ".tbss", kind: 8, flags: 0x403, address: 0x1f00, size: 0x40 },
  ]

  after: List<Part> = [
    relocations,
    Part {
      name: ".relr.dyn",
      kind: 19,
      flags: 2,
      bytes: packed(@packed_relocations.map(entry => (word, entry))),
    },
    Part { name: ".symtab", kind: if @is_stripped { 11 } else { 2 }, bytes: symbols },
    Part { name: ".strtab", kind: 3, bytes: names },
  ]

  before + writable + after
}

pub fn Sample.bytes(self) -> List<u8> {
  word = @word_size
  header_size = 40 + 3 * word
  segments = @segment(1, 5, 0, 0x500, 0x500)
    + @segments.flat_map(area => @segment(1, 6, area.start, area.file_size, area.size))
    + @segment(0x6474_e552, 4, @relro.0, @relro.1, @relro.1)
  count = @segments.size + 2

  var parts = @parts()
  names = parts.flat_map(part => concat([part.name, [0]])) + concat([".shstrtab", [0]])
  parts.push(Part { name: ".shstrtab", kind: 3, bytes: names })

  var body = copy segments, headers = List<u8>(), name_offset = 0
  for part in parts {
    headers += packed([(4, name_offset), (4, part.kind), (word, part.flags), (word, part.address)])
    headers += packed([(word, header_size + body.size), (word, max(part.size, part.bytes.size))])
    headers += packed([(4, parts.size - 2), (4, 0), (word, part.alignment), (word, 0)])
    body += part.bytes
    name_offset += part.name.size + 1
  }

  packed([(4, 0x464c_457f), (1, word / 4), (1, 1), (2, 1), (8, 0), (2, 3), (2, @machine), (4, 1)])
    + packed([(word, 0), (word, header_size), (word, header_size + body.size), (4, 0)])
    + packed([
      (2, header_size),
      (2, segments.size / count),
      (2, count),
      (2, headers.size / parts.size),
    ])
    + packed([(2, parts.size), (2, parts.size - 1)])
    + body
    + headers
}

pub fn Sample.library(self) -> elf.Library {
  bytes = @bytes()
  elf.parse(bytes.size, (offset, size) => copy bytes[offset..offset + size])
}

// What /proc/PID/maps shows for a sample. `file` is the device, the inode and the path.
pub fn loaded_maps(base: Int, file: Str) -> Text {
  [
    (0, 1, "r-xp 0 {file}"),
    (1, 2, "r--p 0 {file}"),
    (2, 5, "rw-p 1000 {file}"),
    (5, 9, "rw-p 0 00:00 0 "),
  ]
    .map(
      ((first, end, rest)) => "{(base + first * 4096).hex(8)}-{(base + end * 4096).hex(8)} {rest}\n"
    )
    .join("")
}

// Writes a pagemap entry for each letter: c is copied, s is shared with the file, f is shared with
// a forked relative, w is in swap, and a dot is untouched.
pub fn entries(states: Str) -> List<u8> {
  states.bytes.flat_map(state => {
    flags: u8 = match state {
      'c' => 0x81
      's' => 0xa0
      'f' => 0x80
      'w' => 0x40
      else => 0
    }

    List.filled(7, u8(0)) + [flags]
  })
}
