import ./drawing { Slot, laid_out, spread }
import ./hints
import ./linked { DrawnLibrary, DrawnVariable, Hardening, Linker }
import ./samples { Area, Sample }
import ./suspects
import ./workloads { Variable, Workload, Write }

// Takes a library through each step to its proposal. No layout can save the copies of `locked`.
fn proposal_for(
  library: Library,
  hint_text: Str,
  unlocked: [List<Address>],
  locked: [List<Address>] = [],
) -> (Blocks, Proposal) {
  blocks = Blocks.of(library)
  given = hints.parse(hint_text, blocks)
  pages = suspects.copied_pages(unlocked + locked, 4096, blocks, library, given)
  proposal = propose(blocks, given, unlocked, pages, library, 4096)
  (blocks, proposal)
}

// Returns each variable's new place.
fn regroup(sample: Sample, hint_text: Str, owners: [List<Address>]) -> Map<Text, Span> {
  (blocks, proposal) = proposal_for(sample.library(), hint_text, owners)
  var by_name = Map<Text, Span>()
  for at, block in blocks.all {
    for symbol in block.symbols { by_name[symbol.name] = proposal.places[at] }
  }

  by_name
}

test "the written variables gather where .data meets .bss, and the read-only ones stay" {
  variables: List<(Text, Int, Int)> = [
    ("fixed", 0x1f80, 0x80),
    ("hot", 0x2000, 32),
    ("cold", 0x2020, 0x1fe0),
    ("idle", 0x4000, 0x800),
    ("cold_zeros", 0x4800, 0x800),
    ("large", 0x5000, 0x1fe0),
    ("hot_zeros", 0x6fe0, 32),
  ]

  places = regroup(Sample { variables }, "changes hot*\nchanges idle\nchanges large", [[2, 6]])
  expect places.keys().sorted_by(name => places.get(name)?.start else 0)
    == ["fixed", "cold", "idle", "hot", "hot_zeros", "large", "cold_zeros"]
  expect places.get("fixed")?.start == 0x1f80 and places.get("hot_zeros")?.start == 0x4800
}

test "small variables aren't spread out by the alignments that they happened to have" {
  variables = List.filled_by(0xa00, at => ("v{at}", 0x2000 + 4 * at, 4))
  places = regroup(Sample { variables }, "", [])
  expect places.all((_, place) => place.end <= 0x4800)
}

test "a table that has lost its name is still aligned, though a flag ends just before it" {
  variables: List<(Text, Int, Int)> = [("flag", 0x2000, 1), ("pair", 0x3000, 2)]
  library = Sample { variables, is_stripped: true }.library()
  (blocks, proposal) = proposal_for(library, "changes flag", [])
  for table_start in [0x2020, 0x3020] {
    at = blocks.all.find_where(block => block.span.has(table_start)) else panic("it's kept")
    expect (table_start - blocks.all[at].span.start + proposal.places[at].start) % 32 == 0
  }
}

type Length = Int where 1 <= it <= 5000
type Power = Int where 0 <= it <= 13

// A variable, and which of its bytes each of three processes writes, if any.
data WrittenVariable { size: Length, gap: u8, stated: Power?, writes: [u16?; 3] }

fn variables_of(drawn: [WrittenVariable]) -> List<(Text, Int, Int)> {
  laid_out(drawn.map(each => Slot { gap: each.gap, size: each.size }))
}

// The pages that a process copies, if the variables start here and .data ends there.
fn written_pages(
  drawn: [WrittenVariable],
  process: Size,
  starts: [Int],
  data_end: Int,
) -> List<Address> {
  var pages = Set<Address>()
  if data_end % 4096 != 0 { _ = pages.add(data_end / 4096) }
  for at, start in starts {
    if drawn[at].writes[process] is some(byte) {
      _ = pages.add((start + Int(byte) % drawn[at].size) / 4096)
    }
  }

  pages.keys()
}

test "replaying the writes on the new layout copies no more than was estimated" (
  drawn: List<WrittenVariable>,
) {
  variables = variables_of(drawn)
  var hint_text = ""
  for at in 0..variables.size {
    if drawn[at].writes.any(write => write is not none) { hint_text.add("changes v{at}\n") }
    if drawn[at].stated is some(power) { hint_text.add("align v{at} {1 << power}\n") }
  }

  old_starts = variables.map(variable => variable.1)
  owners = List.filled_by(3, process => written_pages(drawn, process, old_starts, 0x4800))
  (blocks, proposal) = proposal_for(Sample { variables }.library(), hint_text, owners)
  places = proposal.places

  var starts = List<Int>(), data_end = 0
  for at, block in blocks.all {
    if block.span.start < 0x4800 { data_end = max(data_end, places[at].end) }
    if block.span.start >= 0x4800 { expect places[at].start >= data_end }
    if not block.is_unnamed() { starts.push(places[at].start) }
  }

  expect starts.size == variables.size
  for at, start in starts {
    expect start % old_starts[at].gcd(32) == 0
    if drawn[at].stated is some(power) { expect start % (1 << power) == 0 }
  }

  replayed = [0, 1, 2].sum(process => written_pages(drawn, process, starts, data_end).size)
  expect replayed <= proposal.copies_after
}

fn check_plan(drawn: DrawnLibrary) {
  linked = drawn.link()
  library = linked.sample.library()
  spans = Blocks.of(library).all.map(block => block.span)
  (blocks, proposal) = proposal_for(library, linked.hint_text, linked.replay(spans, spans))
  places = proposal.places
  expect linked.replay(spans, places).sum(copied => copied.size) <= proposal.copies_after

  // Every variable is still aligned as it was compiled, unless it was taken for padding.
  for (start, alignment) in linked.compiled {
    at = spans.find_where(span => span.has(start)) else continue
    expect (start - spans[at].start + places[at].start) % alignment == 0
  }

  // The sections stay whole and in order, and so does all that the loader makes read-only.
  (relro_start, relro_size) = linked.sample.relro
  for i, first in blocks.all {
    for j in i + 1..blocks.all.size {
      if first.section != blocks.all[j].section or first.span.start < relro_start + relro_size {
        expect places[i].end <= places[j].start
      }
    }
  }
}

test "however it was linked, the loader's writes and the processes' cost no more than estimated" (
  drawn: DrawnLibrary,
) {
  check_plan(drawn)
}

test "hints that only say what's constant make those quiet, and hide no other's writes" (
  drawn: List<WrittenVariable>,
) {
  variables = variables_of(drawn)
  var hint_text = ""
  for at in 0..variables.size {
    if drawn[at].writes.all(write => write is none) { hint_text.add("constant v{at}\n") }
  }

  old_starts = variables.map(variable => variable.1)
  owners = List.filled_by(3, process => written_pages(drawn, process, old_starts, 0x4800))
  (blocks, proposal) = proposal_for(Sample { variables }.library(), hint_text, owners)
  groups = proposal.printed_groups
  for at, start in old_starts {
    block = blocks.all.find_where(each => each.span.start == start) else panic("each is a block")
    if drawn[at].writes.all(write => write is none) { expect groups[block] == :quiet }

    // The loader explains page 4, so a write there that has no hint is missed.
    is_seen = drawn[at].writes.any(write => {
      write is some(byte) and (start + Int(byte) % drawn[at].size) / 4096 != 4
    })

    if is_seen { expect groups[block].label == "written" }
  }
}

// The loader's tables are small, so a drawn library seldom has one on the edge of a page.
test "the loader's own tables are written, wherever a page ends among them" {
  quiet = DrawnVariable {
    size: 1,
    compiled: 0,
    stated: 6,
    is_named: true,
    is_marked: false,
    is_hinted_constant: false,
    pointer: none,
    writes: [none; 3],
  }

  check_plan(DrawnLibrary {
    linker: each(Linker.all),
    hardening: each(Hardening.all),
    is_32_bits: false,
    is_stripped: false,
    offset: u16(each(0..128)),
    slot_count: each(0, 1),
    constants: [
      quiet,
      DrawnVariable { ..quiet, size: 5949, compiled: 2, stated: none },
      DrawnVariable { ..quiet, size: 1689 },
    ],
    initialized: [],
    own_section: [],
    zeros: [],
    large_zeros: [],
  })
}

data Outcome { measured: Int, estimated: Int, starts: List<Int> }

// Plans a layout, and checks that replaying the writes on it copies no more than was estimated.
fn plan(workload: Workload) -> Outcome {
  owners = workload.replay(workload.starts())
  (blocks, proposal) = proposal_for(workload.library(), workload.hint_text(), owners)
  estimated = proposal.copies_after
  starts = workload.starts().map(start => {
    at = blocks.all.find_where(block => block.span.start == start) else panic("each is a block")
    Int(proposal.places[at].start)
  })

  expect workload.replay(starts).sum(copied => copied.size) <= estimated
  Outcome { measured: owners.sum(copied => copied.size), estimated, starts }
}

// Each of ten processes writes these bytes, and each writes `stride` further in than the last.
fn ten_write(offsets: [Int], stride: Int = 0) -> List<Write> {
  List.filled_by(10, process => process).flat_map(process => {
    offsets.map(offset => Write { process, offset: offset + process * stride })
  })
}

fn cache(place_count: Int, stride: Int = 0) -> Variable {
  offsets = List.filled_by(place_count, at => (at + 1) * 16384)
  Variable { size: 1 << 20, is_zeros: true, writes: ten_write(offsets, stride) }
}

// Twenty counters that are each followed by a price list, and then these tables.
fn store_with(tables: [Variable]) -> Workload {
  shelf: List<Variable> = [Variable { size: 4, writes: ten_write([0]) }, Variable { size: 6000 }]
  Workload { process_count: 10, variables: List.filled(20, shelf).join([]) + tables }
}

test "a cache that's written in 20 places doesn't hide the savings" {
  outcome = plan(store_with([cache(20)]))
  expect outcome.measured == 420 and outcome.estimated <= 240
}

test "a cache that's written in 10 places doesn't shrink the savings" {
  outcome = plan(store_with([cache(10)]))
  expect outcome.measured == 320 and outcome.estimated <= 140
}

test "a cache that has initial values doesn't hide the savings" {
  outcome = plan(store_with([Variable { ..cache(20), is_zeros: false }]))
  expect outcome.measured == 420 and outcome.estimated <= 250
}

test "ten tables that are each written in 2 places don't hide the savings" {
  outcome = plan(store_with(List.filled(10, Variable { ..cache(2), size: 65_576 })))
  expect outcome.measured == 420 and outcome.estimated <= 240
}

test "processes that write different places don't hide the savings" {
  outcome = plan(store_with([cache(20, stride: 65_536)]))
  expect outcome.measured == 420 and outcome.estimated <= 240
}

test "tables that are written all over are still packed" {
  full = Variable { size: 5000, is_zeros: true, writes: ten_write([0, 2500, 4999]) }
  outcome = plan(store_with(List.filled(40, full)))
  expect outcome.measured == 710 and outcome.estimated <= 520
}

test "a cache gets its stated alignment, even though that moves it within its pages" {
  outcome = plan(store_with([Variable { ..cache(5), stated_alignment: 4096 }]))
  expect outcome.measured == 270 and outcome.estimated <= 140
  expect outcome.starts[40] % 4096 == 0
}

test "a cache by itself has nothing to save" {
  outcome = plan(Workload { process_count: 10, variables: [cache(20)] })
  expect outcome.measured == 220 and outcome.estimated >= 220
}

test "a cache doesn't keep tables that are written all over from being packed" {
  full = Variable { size: 5000, writes: ten_write([0, 2500, 4999]) }
  spaced: List<Variable> = [full, Variable { size: 6000 }]
  tables = List.filled(40, spaced).join([])
  expect plan(store_with(tables + [cache(20)])).estimated
    <= plan(store_with(tables)).estimated + 210
}

test "wherever the counters would fall, the estimate is within a page of the 23 that are needed" {
  filler = Variable { size: 6000 + 32 * each(0..128) }
  outcome = plan(store_with([filler, Variable { ..cache(20), is_zeros: each(false, true) }]))
  expect outcome.estimated <= 240
}

test "tables at both ends of .data go on sharing the loader's pages" {
  in_data = Variable { ..cache(20), is_zeros: false }
  first: List<Variable> = [in_data]
  store = store_with([Variable { size: 6000 + 32 * each(0..128) }, in_data, cache(20)])
  outcome = plan(Workload { ..store, variables: first + store.variables })

  // The first table ends on a counter's page, so that page may have been written too.
  expect outcome.estimated <= 10 * (3 * 20 + 3 + 1 + 1)
}

test "a cache that's already aligned as stated keeps its offset" {
  outcome = plan(store_with([Variable { ..cache(20), stated_alignment: 32 }]))
  expect outcome.estimated <= 240
}

test "tables that begin and end on the counters' pages may have been written there" {
  counter = Variable { size: 4, writes: ten_write([0]) }
  shelf: List<Variable> = [counter, Variable { ..cache(2), size: 65_576, is_zeros: false }]
  outcome = plan(Workload { process_count: 10, variables: List.filled(20, shelf).join([]) })
  expect outcome.measured == 620 and outcome.estimated >= 620
}

type Process = Int where 0 <= it <= 2
type TableSize = Int where 4097 <= it <= 200_000
type ListSize = Int where 1 <= it <= 20_000

// A write may be of a whole page or more, so that a page that's split really does cost two.
data DrawnWrite { process: Process, offset: u32, size: Length }
type DrawnWrites = List<DrawnWrite> where 1 <= it.size <= 12
data DrawnTable { size: TableSize, is_zeros: Bool, writes: DrawnWrites }

type Piece =
  | counter(is_zeros: Bool)
  | price_list(size: ListSize, is_zeros: Bool)
  | hash_table(DrawnTable)

// The counters of two such lists fit on one page.
type Pieces = List<Piece> where it.size <= 50

fn written_whole(size: Int, is_zeros: Bool) -> Variable {
  Variable {
    size,
    is_zeros,
    writes: List.filled_by(3, process => Write { process, offset: 0, size }),
  }
}

fn DrawnTable.variable(self) -> Variable {
  writes = @writes.map(write => {
    offset = spread(write.offset, @size)
    Write { process: write.process, offset, size: min(write.size, @size - offset) }
  })

  Variable { size: @size, is_zeros: @is_zeros, writes }
}

fn Piece.variable(self) -> Variable {
  match self {
    :counter(is_zeros) => written_whole(4, is_zeros)
    :price_list(size, is_zeros) => Variable { size, is_zeros }
    :hash_table(drawn) => drawn.variable()
  }
}

// Counts the copies that gathering the counters needn't remove: those of the pages that the loader
// writes to, and of the pages that have a byte of a written table.
fn lasting_copies(workload: Workload) -> Int {
  starts = workload.starts()
  var lasting = workload.loader_pages(starts)
  for at, variable in workload.variables {
    if variable.size <= 4096 or variable.writes.is_empty() { continue }
    for page in starts[at] / 4096..=(starts[at] + variable.size - 1) / 4096 {
      _ = lasting.add(page)
    }
  }

  workload.replay(starts).sum(copied => copied.count(page => lasting.has(page)))
}

test "tables cost no more than they did, and all the counters cost a process one page" (
  before: Pieces,
  drawn: DrawnTable,
  after: Pieces,
) {
  pieces = before + [Piece.hash_table(drawn)] + after
  workload = Workload { process_count: 3, variables: pieces.map(piece => piece.variable()) }
  expect plan(workload).estimated <= lasting_copies(workload) + workload.process_count
}

data Other { size: ListSize, is_zeros: Bool, is_written: Bool }

test "a table adds only its own copies to the estimate for the others" (
  others: List<Other>,
  writes: DrawnWrites,
) {
  variables = others.map(other => {
    if other.is_written { return written_whole(other.size, other.is_zeros) }
    Variable { size: other.size, is_zeros: other.is_zeros }
  })

  // A spacer keeps the table off the others' pages.
  added: List<Variable> = [
    Variable { size: 4096, is_zeros: true },
    DrawnTable { size: 200_000, is_zeros: true, writes }.variable(),
  ]

  alone = plan(Workload { process_count: 3, variables })
  both = plan(Workload { process_count: 3, variables: variables + added })
  expect both.estimated - alone.estimated <= both.measured - alone.measured
}

// Each of four processes may write one byte of a buffer, or its first and its last.
type BufferWrite = one_byte(u16) | both_ends
data DrawnBuffer { size: u16, count: u8, writes: [BufferWrite?; 4] }
type DrawnBuffers = List<DrawnBuffer> where 1 <= it.size <= 4

// Counters and price lists, and then buffers. A gap keeps those off the others' pages.
data Shelf { counter_count: u8, list: u16, buffers: DrawnBuffers, is_zeros: Bool }
type Shelves = List<Shelf> where 1 <= it.size <= 5

// Returns a number from 1 to `most`, which is seldom small even if `drawn` is 0.
fn up_to(drawn: Int, most: Int) -> Int { 1 + spread(7 * (drawn + 1), most) }

fn DrawnBuffer.variables(self, is_zeros: Bool) -> List<Variable> {
  size = up_to(@size, 6000)
  var writes = List<Write>()
  for process, write in @writes {
    offsets: List<Int> = match write else continue {
      :one_byte(offset) => [up_to(offset, size) - 1]
      :both_ends => [0, size - 1]
    }

    writes += offsets.map(offset => Write { process, offset })
  }

  List.filled(up_to(@count, 12), Variable { size, is_zeros, writes })
}

// A fifth process only writes the counters.
fn Shelf.variables(self) -> List<Variable> {
  is_zeros = @is_zeros
  pair: List<Variable> = [
    Variable {
      size: 4,
      is_zeros,
      writes: List.filled_by(5, process => Write { process, offset: 0 }),
    },
    Variable { size: up_to(@list, 6000), is_zeros },
  ]

  gap: List<Variable> = [Variable { size: 4096, is_zeros }]
  buffers = @buffers.flat_map(buffer => buffer.variables(is_zeros))
  List.filled(up_to(@counter_count, 20), pair).join([]) + gap + buffers + gap
}

test "what only some write costs no more than it did, and all the counters cost a process one page" (
  shelves: Shelves,
) {
  workload = Workload { process_count: 5, variables: shelves.flat_map(each => each.variables()) }
  without_counters = Workload {
    ..workload,
    variables: workload.variables.map(variable => {
      is_counter = variable.writes.any(write => write.process == 4)
      if is_counter { Variable { ..variable, writes: [] } } else { variable }
    }),
  }

  // With no buffer written, a layout has no gaps, so the counters may cross into a second page.
  is_alike = without_counters.variables.all(variable => variable.writes.is_empty())
  lasting = without_counters.replay(workload.starts()).sum(copied => copied.size)
  expect plan(workload).estimated <= lasting + workload.process_count * (1 + Int(is_alike))
}

test "the counters are gathered though one helper is idle, and the buffers can't keep their offsets" {
  counter = Variable { size: 8, is_zeros: each(false, true), writes: ten_write([0]) }
  pair: List<Variable> = [counter, Variable { size: 3000, is_zeros: counter.is_zeros }]
  buffer = Variable {
    size: 3000,
    is_zeros: counter.is_zeros,
    stated_alignment: each(none, 1024),
    writes: [Write { process: 0, offset: 0, size: 3000 }],
  }

  gap: List<Variable> = [Variable { size: 8192, is_zeros: counter.is_zeros }]
  variables = List.filled(40, pair).join([]) + gap + List.filled(40, buffer) + gap

  // Each has the loader's two pages and at most two more, and the buffers take 31.
  outcome = plan(Workload { process_count: each(10, 11), variables })
  expect outcome.measured >= 330 and outcome.estimated <= 11 * 4 + 31
}

test "a process that has locked every page adds only its own copies to the estimate" (
  pieces: Pieces,
) {
  workload = Workload { process_count: 3, variables: pieces.map(piece => piece.variable()) }
  library = workload.library()
  owners = workload.replay(workload.starts())
  locked = List<Address>.filled_by(library.segments[0].span.page_count(4096), at => 3 + at)
  (_, proposal) = proposal_for(library, workload.hint_text(), owners, [locked])
  expect proposal.copies_after == locked.size + plan(workload).estimated
}

// A buffer of whole pages, and the counter that follows it.
type PageCount = Int where 1 <= it <= 4
data Ring { page_count: PageCount, is_zeros: Bool, list: ListSize? }
type Rings = List<Ring> where it.size <= 40

test "counters that need only 4 bytes share a page in each section, wherever they happened to be" (
  rings: Rings,
) {
  variables = rings.flat_map(ring => {
    is_zeros = ring.is_zeros
    var shelf: List<Variable> = [
      Variable { size: 4096 * ring.page_count, is_zeros, is_page_aligned: true },
      Variable { ..written_whole(4, is_zeros), needs_only: 4 },
    ]

    if ring.list is some(size) { shelf.push(Variable { size, is_zeros }) }
    shelf
  })

  // Each process also has the loader's two pages, and .data's counters may cross into another.
  outcome = plan(Workload { process_count: 3, variables })
  expect outcome.estimated <= 3 * (2 + 2 + 1)
  for at, variable in variables {
    alignment = if variable.is_page_aligned { 4096 } else { 4 }
    expect outcome.starts[at] % alignment == 0
  }
}

// Four variables have the names a0 to a3, and may also be called b0 to b3. A line may use either
// name, or a wildcard in place of the letter or the number.
table Letter | text: Str {
  first      | "a"
  alias      | "b"
  either     | "?"
}

type Position = Int where 0 <= it <= 3
data AlignLine { letter: Letter, position: Position?, power: Power, is_only: Bool }
data Named { power: Power, has_alias: Bool }

fn AlignLine.names(self, letter: Letter, position: Int) -> Bool {
  (@letter == letter or @letter == :either) and (@position else position) == position
}

test "an alignment is the largest that's stated, and is lowered only if every name allows it" (
  named: [Named; 4],
  drawn: List<AlignLine>,
) {
  var variables = List<(Text, Int, Int)>()
  for at, each in named {
    start = 0x4000 * (at + 1) + (1 << each.power)
    variables.push(("a{at}", start, 4))
    if each.has_alias { variables.push(("b{at}", start, 4)) }
  }

  // A line that names nothing would be refused.
  lines = drawn.filter(line => {
    line.letter != :alias or [0, 1, 2, 3].any(at => named[at].has_alias and line.names(:alias, at))
  })

  hint_text = lines.map(line => {
    number = if line.position is some(at) { "{at}" } else { "*" }
    "align {line.letter.text}{number} {1 << line.power} {if line.is_only { "only" } else { "" }}\n"
  })

  area = Area { name: ".data", start: 0x2000, size: 0x12000, file_size: 0x12000, alignment: 0x2000 }
  library = Sample { segments: [area], sections: [area], relro: (0, 0), variables }.library()
  (blocks, proposal) = proposal_for(library, hint_text.join(""), [])
  for at, block in blocks.all {
    var expected = block.span.start.gcd(0x2000)
    if not block.is_unnamed() {
      position = block.span.start / 0x4000 - 1
      var letters: List<Letter> = [:first]
      if named[position].has_alias { letters.push(:alias) }
      if letters.all(letter => lines.any(line => line.is_only and line.names(letter, position))) {
        expected = 1
      }

      for line in lines {
        if letters.any(letter => line.names(letter, position)) {
          expected = max(expected, 1 << line.power)
        }
      }
    }

    expect proposal.alignments[at] == expected and proposal.places[at].start % expected == 0
  }
}
