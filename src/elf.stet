// Reads what a little-endian ELF file, of 32 or 64 bits, says about its writable data. Addresses
// are the file's own, to which the loader adds a different base in each process.
import cursor { Cursor }
import ./spans { Address, Alignment, PageSize, Span }

pub table Problem | message: LogLine {
  not_elf         | "it isn't an ELF file"
  big_endian      | "it's for a big-endian machine"
  not_loadable    | "it isn't a shared library or a program"
  no_sections     | "its section headers have been removed"
  no_data         | "it has no writable data"
  truncated       | "it's cut short, or a table in it is damaged"
  bad_segment     | "one of its segments is damaged"
  bad_section     | "one of its sections is damaged"
  bad_symbol      | "one of its symbols isn't inside its section"
}

// A part of the file that the loader maps. What's past the first `file_size` bytes is zeros.
pub data Segment {
  span: Span,
  file_offset: Address,
  file_size: Address,
  is_writable: Bool,
  is_executable: Bool,
}

// Where the file's bytes end and the zeros begin.
pub fn Segment.file_end(self) -> Int { @span.start + @file_size }

// If the zeros begin partway through a page, the loader has to write them, which copies that page.
pub fn Segment.cleared_page(self, page_size: PageSize) -> Int? {
  if @file_end() == @span.end or @file_end() % page_size == 0 { return none }
  @file_end() / page_size
}

// A writable section, such as .data or .bss.
pub data Section { name: Text, span: Span, alignment: Alignment, is_zero_filled: Bool }

// A name for some bytes of a writable section.
pub data Symbol {
  name: Text,
  source_file: Text?,  // only known for a static variable
  span: Span,
}

// Static variables in different files can have the same name, so theirs is written "net.c:retries".
pub fn Symbol.label(self) -> Text {
  if @source_file is some(file) { "{file}:{@name}" } else { @name }
}

pub type SortedAddresses = List<Address> where it.is_sorted()

pub data Library {
  segments: List<Segment>,  // in order of address
  relro: Span?,             // what the loader makes read-only once it has relocated it
  sections: List<Section>,  // in order of address, and each inside a writable segment
  symbols: List<Symbol>,
  is_stripped: Bool,             // if so, `symbols` lacks the static ones
  marks: SortedAddresses,        // where a symbol has no size, as a variable in assembly may not
  relocations: SortedAddresses,  // where the loader writes a word
  wide_writes: List<Span>,       // all that it writes for those that aren't just a word
  word_size: Size,
}

// A symbol outside the sections would be in no block, and so on no page and in no layout.
pub spec fn Library.has_symbols_in_sections(self) -> Bool {
  every symbol in @symbols {
    any section in @sections { section.span.covers(symbol.span) }
  }
}

// Returns whether the loader writes to any of these bytes.
pub fn Library.relocates(self, span: Span) -> Bool {
  claim result
    == any address in @relocations { address < span.end and span.start < address + @word_size }

  next = @relocations.partition_point(address => address + @word_size <= span.start)
  @relocations.get(next) is some(address) and address < span.end
}

// Returns whether the loader writes to code or constants. The file's own flag for that isn't used,
// since lld sets it wherever such relocations were allowed, even if there are none.
pub fn Library.has_text_relocations(self) -> Bool {
  @segments.any(segment => not segment.is_writable and @relocates(segment.span))
}

// Returns whether a symbol with no size points at any of these bytes.
pub fn Library.has_mark_in(self, span: Span) -> Bool {
  claim result == any mark in @marks { span.start <= mark < span.end }

  @marks.get(@marks.partition_point(mark => mark < span.start)) is some(next) and next < span.end
}

// The values that the ELF specification gives to the fields that are read here.
const et_exec = 2
const et_dyn = 3
const pt_load = 1
const pt_gnu_relro = 0x6474_e552
const pf_x = 1
const pf_w = 2
const sht_symtab = 2
const sht_rela = 4
const sht_dynamic = 6
const sht_nobits = 8
const sht_rel = 9
const sht_dynsym = 11
const sht_relr = 19
const shf_write = 1
const shf_alloc = 2
const shf_tls = 0x400
const dt_null = 0
const dt_pltgot = 3
const dt_jmprel = 23
const stb_local = 0
const stv_default = 0
const stt_object = 1
const stt_file = 4
const stt_tls = 6

table Class | word_size: Int | segment_header_size: Int | section_header_size: Int
    | symbol_size: Int {
  elf32 | 4 | 32 | 40 | 16
  elf64 | 8 | 56 | 64 | 24
}

// Each machine has its own numbers for the two types of relocation that write more than a word. One
// copies a library's variable into a program, and one fills in a thread-local variable's two words.
table Machine | number: Int | copy_type: Int | descriptor_type: Int? {
  x86         | 3           | 5              | 41
  powerpc64   | 21          | 19             | none
  arm         | 40          | 20             | 13
  x86_64      | 62          | 5              | 36
  aarch64     | 183         | 1024           | 1031
  riscv       | 243         | 4              | 12
  loongarch   | 258         | 4              | 14
}

data FileHeader {
  class: Class,
  machine: Machine?,
  segments_offset: Address,
  sections_offset: Address,
  segment_count: Int,
  section_count: Int,
  names_index: Int,
}

data SectionHeader {
  name_offset: Int,
  kind: Int,
  flags: u64,
  address: u64,
  offset: u64,
  size: u64,
  link: Int,
  alignment: u64,
}

data SymbolEntry {
  name_offset: Int,
  info: u8,
  visibility: u8,
  section_index: Int,
  address: u64,
  size: u64,
}

fn SymbolEntry.kind(self) -> u8 { @info & 0xf }

fn SymbolEntry.is_local(self) -> Bool { (@info >> 4) == stb_local }

fn word(edit fields: Cursor, class: Class) -> u64 {
  match class {
    :elf32 => fields.le32()
    :elf64 => fields.le64()
  }
}

fn address_of(number: u64) -> Address? { Address.of(try Int.of(number)) }

fn span_of(start: u64, size: u64) -> Span? { Span.sized(try Int.of(start), try Int.of(size)) }

// Returns the text that starts at this offset of a string table.
fn name_at(names: [u8], offset: Int) -> Text {
  rest = names.slice(offset, names.size) else fail Problem.truncated
  (name, some(_)) = rest.cut(0) else fail Problem.truncated
  name.utf8_lossy()
}

fn parse_file_header(bytes: [u8]) -> FileHeader {
  [0x7f, 'E', 'L', 'F', bits, byte_order, ..] = bytes else fail Problem.not_elf
  class: Class = match bits {
    1 => :elf32
    2 => :elf64
    else => fail Problem.not_elf
  }

  if byte_order != 1 { fail Problem.big_endian }

  var fields = cursor.new(bytes)
  _ = fields.bytes(16)
  kind = fields.le16()
  if kind != et_dyn and kind != et_exec { fail Problem.not_loadable }

  machine_number = fields.le16()
  machine = copy Machine.all.first_where(known => known.number == machine_number)
  _ = fields.bytes(4 + class.word_size)  // the version and the entry point
  segments_offset = address_of(word(edit fields, class)) else fail Problem.truncated
  sections_offset = address_of(word(edit fields, class)) else fail Problem.truncated
  _ = fields.bytes(8)  // the flags and two sizes
  segment_count = fields.le16()
  _ = fields.le16()
  section_count = fields.le16()
  if section_count == 0 { fail Problem.no_sections }

  names_index = fields.le16()
  FileHeader {
    class,
    machine,
    segments_offset,
    sections_offset,
    segment_count,
    section_count,
    names_index,
  }
}

// Returns the loaded segments, and the part of them that's read-only after relocation.
fn parse_segments(bytes: [u8], class: Class) -> (List<Segment>, Span?) {
  var segments = List<Segment>(), relro: Span? = none
  for entry in bytes.chunks(class.segment_header_size) {
    var fields = cursor.new(entry)
    kind = fields.le32()
    early_flags: u32? = if class == :elf64 { fields.le32() } else { none }
    offset = word(edit fields, class)
    address = word(edit fields, class)
    _ = word(edit fields, class)  // the physical address
    size_in_file = word(edit fields, class)
    size = word(edit fields, class)
    flags = early_flags else fields.le32()
    if size == 0 or (kind != pt_load and kind != pt_gnu_relro) { continue }

    span = span_of(address, size) else fail Problem.bad_segment
    if kind == pt_gnu_relro {
      relro = span
      continue
    }

    if size_in_file > size or segments.last() is some(last) and last.span.end > span.start {
      fail Problem.bad_segment
    }

    segments.push(Segment {
      span,
      file_offset: address_of(offset) else fail Problem.bad_segment,
      file_size: address_of(size_in_file) else fail Problem.bad_segment,
      is_writable: (flags & pf_w) != 0,
      is_executable: (flags & pf_x) != 0,
    })
  }

  (segments, relro)
}

fn parse_section_header(entry: [u8], class: Class) -> SectionHeader {
  var fields = cursor.new(entry)
  name_offset = fields.le32()
  kind = fields.le32()
  flags = word(edit fields, class)
  address = word(edit fields, class)
  offset = word(edit fields, class)
  size = word(edit fields, class)
  link = fields.le32()
  _ = fields.le32()
  alignment = word(edit fields, class)
  SectionHeader { name_offset, kind, flags, address, offset, size, link, alignment }
}

// .tbss only describes each thread's own memory, and shares its addresses with the next section.
fn SectionHeader.is_writable_data(self) -> Bool {
  is_tbss = @kind == sht_nobits and (@flags & shf_tls) != 0
  (@flags & shf_alloc) != 0 and (@flags & shf_write) != 0 and @size > 0 and not is_tbss
}

spec fn SectionHeader.has_span(self, span: Span) -> Bool {
  span.start == @address and span.end == @address + @size
}

spec fn SectionHeader.has_room_for(self, symbol: Symbol) -> Bool {
  @is_writable_data() and @address <= symbol.span.start and symbol.span.end <= @address + @size
}

fn writable_sections(headers: [SectionHeader], names: [u8], segments: [Segment]) -> List<Section> {
  claim if succeeds {
    every header in headers {
      if header.is_writable_data() {
        any section in result { header.has_span(section.span) }
      }
    }
  }

  var sections = List<Section>()
  for at, header in headers {
    invariant every done in headers[..at] {
      if done.is_writable_data() {
        any section in sections { done.has_span(section.span) }
      }
    }

    if not header.is_writable_data() { continue }

    span = span_of(header.address, header.size) else fail Problem.bad_section

    // The format writes "no alignment" as either 0 or 1.
    stated = address_of(header.alignment) else fail Problem.bad_section
    alignment = Alignment.of(max(stated, 1)) else fail Problem.bad_section
    is_mapped = segments.any(segment => segment.is_writable and segment.span.covers(span))
    if not is_mapped { fail Problem.bad_section }

    name = name_at(names, header.name_offset)
    sections.push(Section { name, span, alignment, is_zero_filled: header.kind == sht_nobits })
  }

  if sections.is_empty() { fail Problem.no_data }

  sections.sort_by(section => section.span.start)
  for at in 1..sections.size {
    if sections[at - 1].span.end > sections[at].span.start { fail Problem.bad_section }
  }

  sections
}

fn parse_symbol_entry(entry: [u8], class: Class) -> SymbolEntry {
  var fields = cursor.new(entry)
  name_offset = fields.le32()
  early_place: (u64, u64)? = if class == :elf32 { (fields.le32(), fields.le32()) } else { none }
  info = fields.u8()
  visibility = fields.u8() & 3
  section_index = fields.le16()
  (address, size) = early_place else (fields.le64(), fields.le64())
  SymbolEntry { name_offset, info, visibility, section_index, address, size }
}

// GCC's C runtime has one variable, a flag that's static in a function.
fn is_runtime_flag(name: Str) -> Bool { name.starts_with("completed.") }

// gold lists what it made local after the last file, which is usually the C runtime's. So a symbol
// there isn't that file's if it's hidden, or if the runtime has no such variable.
fn may_be_made_local(entry: SymbolEntry, name: Str, last_file: Str) -> Bool {
  entry.visibility != stv_default or last_file == "crtstuff.c" and not is_runtime_flag(name)
}

fn parse_symbols(entries: [SymbolEntry], names: [u8], headers: [SectionHeader]) -> List<Symbol> {
  claim if succeeds {
    every symbol in result {
      any header in headers { header.has_room_for(symbol) }
    }
  }

  last_file_at = entries.find_last_where(entry => entry.kind() == stt_file) else 0
  var symbols = List<Symbol>(), current_file = ""
  for at, entry in entries {
    // Each source file's entry comes before its static variables.
    if entry.kind() == stt_file { current_file = name_at(names, entry.name_offset) }

    // An index that's past the headers has a special meaning, such as an absolute value.
    header = headers.get(entry.section_index) else continue
    if not header.is_writable_data() or entry.size == 0 or entry.kind() == stt_tls { continue }

    span = span_of(entry.address, entry.size) else fail Problem.bad_symbol
    section = span_of(header.address, header.size) else fail Problem.bad_section
    if not section.covers(span) { fail Problem.bad_symbol }

    name = name_at(names, entry.name_offset)
    is_static = entry.is_local()
      and not current_file.is_empty()
      and not (at > last_file_at and may_be_made_local(entry, name, current_file))
    source_file: Text? = if is_static { current_file } else { none }
    symbols.push(Symbol { name, source_file, span })
  }

  symbols
}

fn parse_marks(entries: [SymbolEntry], headers: [SectionHeader]) -> List<Address> {
  var marks = List<Address>()
  for entry in entries {
    header = headers.get(entry.section_index) else continue
    if header.is_writable_data() and entry.size == 0 and entry.kind() != stt_tls {
      marks.push(address_of(entry.address) else fail Problem.bad_symbol)
    }
  }

  marks.sort()
  marks
}

// `strip -x` leaves the table, but takes the static variables out of it. Otherwise there's one at
// least, as the C runtime has a flag. GNU ld lists a hidden variable like a static one, but under
// no file. `strip -g` takes out the files, and then only that flag shows that the rest are there.
fn names_a_static_variable(entries: [SymbolEntry], names: [u8]) -> Bool {
  var is_in_file = false
  for entry in entries {
    if entry.kind() == stt_file {
      is_in_file = not name_at(names, entry.name_offset).is_empty()
    }

    is_local = entry.is_local() and entry.visibility == stv_default
    if not is_local or entry.kind() != stt_object or entry.size == 0 { continue }
    if is_in_file or is_runtime_flag(name_at(names, entry.name_offset)) { return true }
  }

  false
}

// Where the loader writes. The copies and the descriptors start at some of the words.
data Relocations {
  words: List<Address> = [],
  copies: Set<Address> = Set(),
  descriptors: List<Span> = [],
}

// An entry of a REL or RELA table starts with its address, and then a word that has its symbol and
// its type. That's 0 if it's unused.
fn Relocations.add_table(edit self, bytes: [u8], entry_words: Int, file: FileHeader) {
  require entry_words >= 2

  class = file.class
  for entry in bytes.chunks(entry_words * class.word_size) {
    var fields = cursor.new(entry)
    address = address_of(word(edit fields, class)) else fail Problem.truncated
    info = word(edit fields, class)
    if info == 0 { continue }

    @words.push(address)
    machine = file.machine else continue
    kind = Int(info & if class == :elf32 { 0xff } else { 0xffff_ffff })
    if kind == machine.copy_type { _ = @copies.add(address) }
    if kind == machine.descriptor_type {
      @descriptors.push(Span.sized(address, 2 * class.word_size) else fail Problem.truncated)
    }
  }
}

fn Relocations.wide_writes(self, symbols: [Symbol]) -> List<Span> {
  copied = symbols.filter(symbol => @copies.has(symbol.span.start))
  @descriptors + copied.map(symbol => symbol.span)
}

// In a RELR table, an even word is an address. An odd one has a bit for each of the next words.
fn parse_packed_relocations(bytes: [u8], class: Class) -> List<Address> {
  var addresses = List<Address>(), fields = cursor.new(bytes), next = 0
  while not fields.is_at_end() {
    entry = word(edit fields, class)
    if (entry & 1) == 0 {
      address = address_of(entry) else fail Problem.truncated
      addresses.push(address)
      next = address + class.word_size
      continue
    }

    for bit in 1..8 * class.word_size {
      if ((entry >> bit) & 1) != 0 { addresses.push(Address.of(next) else fail Problem.truncated) }
      next += class.word_size
    }
  }

  addresses
}

// Returns the words that the loader writes with no relocation. It adds the base to some values in
// .dynamic, and loaders differ in which. If there are slots for functions, it also puts addresses
// of its own among the first three words of their table.
fn parse_dynamic(bytes: [u8], start: u64, class: Class) -> List<Address> {
  var addresses = List<Address>(), slots: u64? = none, has_slots = false
  for entry in bytes.chunks(2 * class.word_size) {
    var fields = cursor.new(entry)
    tag = word(edit fields, class)
    if tag == dt_null { break }
    if tag == dt_pltgot { slots = word(edit fields, class) }
    if tag == dt_jmprel { has_slots = true }
    addresses.push(word_address(start, 2 * addresses.size + 1, class))
  }

  if has_slots and slots is some(first) {
    for at in 0..3 { addresses.push(word_address(first, at, class)) }
  }

  addresses
}

fn word_address(start: u64, position: Int, class: Class) -> Address {
  first = address_of(start) else fail Problem.truncated
  Address.of(first + position * class.word_size) else fail Problem.truncated
}

// Reads a file of `file_size` bytes. `read_at(offset, size)` is only asked for the tables, since a
// library with its debugging information can be gigabytes long.
pub fn parse<E>(file_size: Size, read_at: fn(Int, Int) -> List<u8> fails E) -> Library {
  claim if succeeds { result.has_symbols_in_sections() }

  parse_tables(file_size, (offset, size) => {
    if size > file_size - offset { fail Problem.truncated }
    read_at(offset, size)
  }) catch cursor.Error(_) {
    fail Problem.truncated
  }
}

fn contents<E>(header: SectionHeader, read_at: fn(Int, Int) -> List<u8> fails E) -> List<u8> {
  offset = address_of(header.offset) else fail Problem.truncated
  read_at(offset, address_of(header.size) else fail Problem.truncated)
}

fn read_relocations<E>(
  headers: [SectionHeader],
  file: FileHeader,
  read_at: fn(Int, Int) -> List<u8> fails E,
) -> Relocations {
  var found = Relocations {}
  for header in headers {
    // The loader never sees a table that isn't mapped, such as one that --emit-relocs keeps.
    if (header.flags & shf_alloc) == 0 { continue }

    match header.kind {
      elf.sht_rel => found.add_table(contents(header, read_at), 2, file)
      elf.sht_rela => found.add_table(contents(header, read_at), 3, file)
      elf.sht_relr => found.words += parse_packed_relocations(contents(header, read_at), file.class)
      elf.sht_dynamic if header.is_writable_data() => {
        found.words += parse_dynamic(contents(header, read_at), header.address, file.class)
      }
      else => {}
    }
  }

  found.words.sort()
  found
}

fn parse_tables<E>(file_size: Size, read_at: fn(Int, Int) -> List<u8> fails E) -> Library {
  claim if succeeds { result.has_symbols_in_sections() }

  file = parse_file_header(read_at(0, min(file_size, 64)))
  class = file.class
  segment_table = read_at(file.segments_offset, file.segment_count * class.segment_header_size)
  (segments, relro) = parse_segments(segment_table, class)

  section_table = read_at(file.sections_offset, file.section_count * class.section_header_size)
  headers =
    section_table.chunks(class.section_header_size).map(entry => parse_section_header(entry, class))
  names = contents(headers.get(file.names_index) else fail Problem.truncated, read_at)
  sections = writable_sections(headers, names, segments)

  full_table = headers.first_where(header => header.kind == sht_symtab)
  var symbols = List<Symbol>(), marks = List<Address>(), is_stripped = true
  if (full_table else headers.first_where(header => header.kind == sht_dynsym)) is some(header) {
    symbol_names = contents(headers.get(header.link) else fail Problem.truncated, read_at)
    symbol_table = contents(header, read_at)
    entries = symbol_table.chunks(class.symbol_size).map(entry => parse_symbol_entry(entry, class))
    symbols = parse_symbols(entries, symbol_names, headers)
    marks = parse_marks(entries, headers)
    is_stripped = full_table is none or not names_a_static_variable(entries, symbol_names)
  }

  relocations = read_relocations(headers, file, read_at)
  wide_writes = relocations.wide_writes(symbols)
  Library {
    segments,
    relro,
    sections,
    symbols,
    is_stripped,
    marks,
    relocations: relocations.words,
    wide_writes,
    word_size: class.word_size,
  }
}
