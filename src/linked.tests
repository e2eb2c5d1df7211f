// Models how the common linkers lay out a drawn library, and every write that the loader and three
// processes make to it. The result is an ELF file, so a test sees just what the program would.
import ./drawing { spread }
import ./samples { Area, Sample }
import ./spans { Address, Span }

type Length = Int where 1 <= it <= 6000
type Power = Int where 0 <= it <= 13
type SlotCount = Int where 0 <= it <= 3

pub data DrawnVariable {
  size: Length,
  compiled: u8,  // chooses an alignment from 1 to 32
  stated: Power?,
  is_named: Bool,
  is_marked: Bool,           // if it isn't named, it still has a symbol, with no size
  is_hinted_constant: Bool,  // a later line takes that back if a process writes it
  pointer: u16?,             // chooses where the loader writes an address
  writes: [u16?; 3],         // chooses a byte for each process to write
}

pub type DrawnVariables = List<DrawnVariable> where it.size <= 8

pub type Linker = bfd | gold | lld
pub type Hardening = no_relro | relro | bind_now

pub data DrawnLibrary {
  linker: Linker,
  hardening: Hardening,
  is_32_bits: Bool,
  is_stripped: Bool,
  offset: u16,            // chooses where in a page the data begins
  slot_count: SlotCount,  // the functions that it calls through .got.plt
  constants: DrawnVariables,
  initialized: DrawnVariables,
  own_section: DrawnVariables,
  zeros: DrawnVariables,
  large_zeros: DrawnVariables,
}

// One byte that's written. The loader's have no process, as it writes them in all.
pub data Write { address: Int, process: Int? = none }

// The hints are right: of the variables that have names, they say that just those change that a
// process writes, and that some of the others are constant.
pub data Linked {
  sample: Sample,
  hint_text: Text = "",
  writes: List<Write> = [],
  compiled: List<(Int, Int)> = [],  // each variable's address and alignment, even if it has no name
  end: Int,
}

fn Linked.loader_writes(edit self, word: Int) {
  @writes += [Write { address: word }, Write { address: word + @sample.word_size - 1 }]
}

fn Linked.relocate(edit self, word: Int) {
  @sample.relocations.push(word)
  @loader_writes(word)
}

// A program has one relocation for each library's variable that it uses, and the loader copies it
// in.
fn Linked.copy_into(edit self, start: Int, end: Int) {
  @relocate(start)
  for address in start..end by 4096 { @writes.push(Write { address }) }
  @writes.push(Write { address: end - 1 })
}

fn Linked.end_section(edit self, name: Str, start: Int, alignment: Int) {
  if @end == start { return }

  size = @end - start
  file_size = if name.ends_with("bss") { 0 } else { size }
  @sample.sections.push(Area { name, start, size, file_size, alignment })
}

// Adds one of the linker's own tables, and relocates its words from `first_relocated` on.
fn Linked.add_table(edit self, name: Str, words: Int, first_relocated: Int = 0) -> Int {
  word = @sample.word_size
  start = @end.round_up(word)
  for at in first_relocated..words { @relocate(start + at * word) }
  @end = start + words * word
  @end_section(name, start, word)
  start
}

fn Linked.add_variable(edit self, drawn: DrawnVariable, section: Str) {
  alignment = 1 << spread(drawn.compiled, 6)
  start = @end.round_up(alignment)
  @compiled.push((start, alignment))
  @end = start + drawn.size
  name = "v{start}"
  if drawn.is_named {
    @sample.variables.push((name, start, drawn.size))
    if drawn.stated is some(power) { @hint_text.add("align {name} {1 << power}\n") }
    if drawn.is_hinted_constant { @hint_text.add("constant {name}\n") }
  } else if drawn.is_marked {
    @sample.variables.push((name, start, 0))
  }

  room = drawn.size - @sample.word_size
  if drawn.pointer is some(at) and room >= 0 {
    if section.ends_with("bss") {
      @copy_into(start, @end)
    } else {
      @relocate(start + spread(at, room + 1))
    }
  }

  // A few bytes with no symbol are padding, by NOTES.md, unless the library is stripped.
  has_symbol = drawn.is_named or drawn.is_marked
  may_be_padding = not has_symbol and drawn.size < 32 and not @sample.is_stripped
  if section == ".data.rel.ro" or may_be_padding { return }

  for process, write in drawn.writes {
    byte = write else continue
    @writes.push(Write { address: start + spread(byte, drawn.size), process })
    if drawn.is_named { @hint_text.add("changes {name}\n") }
  }
}

fn Linked.add_section(edit self, name: Str, variables: [DrawnVariable]) {
  alignment = variables.map(drawn => 1 << spread(drawn.compiled, 6)).max() else 1
  start = @end.round_up(alignment)
  @end = start
  for drawn in variables { @add_variable(drawn, name) }
  @end_section(name, start, alignment)
}

fn Linked.end_segment(edit self, start: Int) {
  file_end =
    @sample.sections.map(area => if area.file_size > 0 { area.start + area.size } else { 0 })
  file_size = max((file_end.max() else 0) - start, 0)
  if @end > start {
    @sample.segments.push(Area { start, size: @end - start, file_size })
  }
}

// Only gold gives its tables names that have a size.
fn Linked.name_table(edit self, linker: Linker, name: Str, start: Int) {
  if linker == :gold { @sample.variables.push((name, start, @end - start)) }
}

fn Linked.add_slots(edit self, drawn: DrawnLibrary) {
  start = @add_table(".got.plt", 3 + drawn.slot_count, first_relocated: 3)
  @name_table(drawn.linker, "_GLOBAL_OFFSET_TABLE_", start)
  @sample.dynamic[1] = start

  // The loader puts two addresses of its own there, to find a function when it's first called.
  if drawn.slot_count > 0 and drawn.hardening != :bind_now {
    for at in 1..3 { @loader_writes(start + at * @sample.word_size) }
  }
}

// Each entry is a tag and a value. glibc adds the library's base to those that are addresses, such
// as that of .got.plt (3), the slots' relocations (23), the symbols (6) and their versions.
fn Linked.add_dynamic(edit self, drawn: DrawnLibrary) {
  (needed, versions) = (1, 0x6fff_fff0)
  tags = [3, if drawn.slot_count > 0 { 23 } else { needed }, 6][..]
    + List.filled(22, needed)
    + [versions, 0, 0, 0, 0]
  @sample.dynamic = tags.flat_map(tag => [tag, 0])
  start = @add_table(".dynamic", 2 * tags.size, first_relocated: 2 * tags.size)
  @name_table(drawn.linker, "_DYNAMIC", start)
  for at, tag in tags {
    if tag > needed { @loader_writes(start + (2 * at + 1) * @sample.word_size) }
  }
}

pub fn DrawnLibrary.link(self) -> Linked {
  word = if @is_32_bits { 4 } else { 8 }
  first = 0x1000 + 32 * spread(@offset, 128)
  var linked = Linked {
    sample: Sample {
      word_size: word,
      segments: [],
      relro: (0, 0),
      sections: [],
      is_stripped: @is_stripped,
    },
    end: first,
  }

  has_late_arrays = @linker == :gold and @hardening == :no_relro
  if not has_late_arrays { _ = linked.add_table(".init_array", 2) }
  linked.add_section(".data.rel.ro", @constants)
  linked.add_dynamic(self)
  _ = linked.add_table(".got", 4)
  if @hardening == :bind_now { linked.add_slots(self) }

  var segment_start = first
  if @hardening != :no_relro and @linker == :lld {
    // lld starts another segment, a page further on.
    linked.sample.relro = (first, linked.end - first)
    linked.end_segment(first)
    linked.end = linked.end.round_up(32) + 4096
    segment_start = linked.end
  } else if @hardening != :no_relro {
    // The read-only part ends with a page, and takes in the words at the start of .got.plt.
    reserved = if @hardening == :relro { 3 * word } else { 0 }
    relro_end = (linked.end + reserved).round_up(4096)
    linked.sample.relro = (first, relro_end - first)
    linked.end = relro_end - reserved
  }

  has_late_slots = @linker == :lld
  if @hardening != :bind_now and not has_late_slots { linked.add_slots(self) }
  linked.add_section(".data", @initialized)
  linked.add_section("its_own", @own_section)
  if @hardening != :bind_now and has_late_slots { linked.add_slots(self) }
  if has_late_arrays { _ = linked.add_table(".init_array", 2) }
  linked.add_section(".bss", @zeros)
  linked.add_section(".lbss", @large_zeros)
  linked.end_segment(segment_start)
  linked
}

// Returns the pages that each process copies, once each block has moved to its place. That includes
// the page where a segment's zeros begin, since the loader clears the rest of it.
pub fn Linked.replay(self, blocks: [Span], places: [Span]) -> List<List<Address>> {
  var cleared = Set<Address>()
  for segment in @sample.segments {
    if segment.file_size == segment.size { continue }

    var file_end = segment.start
    for at, block in blocks {
      if 0 <= block.start - segment.start < segment.file_size {
        file_end = max(file_end, places[at].end)
      }
    }

    if file_end % 4096 != 0 { _ = cleared.add(file_end / 4096) }
  }

  List.filled_by(3, process => {
    var pages = copy cleared
    for write in @writes {
      if (write.process else process) != process { continue }

      at = blocks.find_where(block => block.has(write.address)) else panic("it isn't padding")
      _ = pages.add((write.address - blocks[at].start + places[at].start) / 4096)
    }

    pages.keys()
  })
}
