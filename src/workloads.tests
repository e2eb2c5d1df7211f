// Models a library, as cc lays one out, and what each process writes to it. The loader writes to
// .got on page 3 and to .got.plt on page 4, where .data begins.
import ./elf { Library, Section, Segment, Symbol }
import ./spans { Address, Span }

// Some bytes of a variable that one process writes.
pub data Write { process: Int, offset: Int, size: Int = 1 }

pub data Variable {
  size: Int,
  is_zeros: Bool = false,
  is_page_aligned: Bool = false,  // in its source
  stated_alignment: Int? = none,
  needs_only: Int? = none,  // an alignment that a hint says is enough
  writes: List<Write> = [],
}

// The variables are named v0, v1 and so on. Each section has its own in this order.
pub data Workload { process_count: Int, variables: List<Variable> }

const data_start = 0x4020

fn span(start: Int, end: Int) -> Span { Span { start, end } }

// Returns where cc would put each variable. It starts .bss with a flag of its own.
pub fn Workload.starts(self) -> List<Int> {
  var starts = List.filled(@variables.size, 0), end = data_start
  for is_zeros in [false, true] {
    if is_zeros { end = end.round_up(32) + 1 }
    for at, variable in @variables {
      if variable.is_zeros != is_zeros { continue }
      usual = if variable.size < 32 { 4 } else { 32 }
      starts[at] = end.round_up(if variable.is_page_aligned { 4096 } else { usual })
      end = starts[at] + variable.size
    }
  }

  starts
}

fn Workload.section_end(self, starts: [Int], is_zeros: Bool) -> Int {
  var end = data_start
  for at, variable in @variables {
    if variable.is_zeros == is_zeros { end = max(end, starts[at] + variable.size) }
  }

  end
}

fn Workload.section(self, name: Text, start: Int, end: Int) -> Section {
  has_buffer = @variables.any(variable => {
    variable.is_page_aligned and name == if variable.is_zeros { ".bss" } else { ".data" }
  })

  alignment = if has_buffer { 4096 } else { 32 }
  Section { name, span: span(start, end), alignment, is_zero_filled: name == ".bss" }
}

pub fn Workload.library(self) -> Library {
  starts = @starts()
  data_end = @section_end(starts, is_zeros: false)
  bss_start = data_end.round_up(32)
  bss_end = max(@section_end(starts, is_zeros: true), bss_start + 1)
  var sections = List<Section>()
  sections.push(@section(".got", 0x3f00, 0x4000))
  sections.push(@section(".got.plt", 0x4000, data_start))
  if data_end > data_start { sections.push(@section(".data", data_start, data_end)) }
  sections.push(@section(".bss", bss_start, bss_end))

  var symbols = List.filled_by(starts.size, at => Symbol {
    name: "v{at}",
    source_file: none,
    span: span(starts[at], starts[at] + @variables[at].size),
  })

  symbols.push(Symbol { name: "flag", source_file: none, span: span(bss_start, bss_start + 1) })
  segment = Segment {
    span: span(0x3f00, bss_end),
    file_offset: 0x2f00,
    file_size: data_end - 0x3f00,
    is_writable: true,
    is_executable: false,
  }

  Library {
    segments: [segment],
    relro: span(0x3f00, 0x4000),
    sections,
    symbols,
    is_stripped: false,
    marks: [],
    relocations: [0x3f00, 0x4000],
    wide_writes: [],
    word_size: 8,
  }
}

// The hints are right: they name just the variables that are written.
pub fn Workload.hint_text(self) -> Text {
  var text = ""
  for at, variable in @variables {
    if not variable.writes.is_empty() { text.add("changes v{at}\n") }
    if variable.stated_alignment is some(alignment) { text.add("align v{at} {alignment}\n") }
    if variable.needs_only is some(alignment) { text.add("align v{at} {alignment} only\n") }
  }

  text
}

// The loader also clears the rest of the page that .data ends on.
pub fn Workload.loader_pages(self, starts: [Int]) -> Set<Address> {
  var pages = Set<Address>.of([3, 4])
  data_end = @section_end(starts, is_zeros: false)
  if data_end % 4096 != 0 { _ = pages.add(data_end / 4096) }
  pages
}

// Returns the pages that each process copies, if the variables start at these addresses.
pub fn Workload.replay(self, starts: [Int]) -> List<List<Address>> {
  var copied = List.filled(@process_count, @loader_pages(starts))
  for at, variable in @variables {
    for write in variable.writes {
      first = starts[at] + write.offset
      for page in first / 4096..=(first + write.size - 1) / 4096 {
        _ = copied[write.process].add(page)
      }
    }
  }

  copied.map(pages => pages.keys())
}
