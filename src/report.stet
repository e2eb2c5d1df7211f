// Words the results. Its callers have to prove that what they pass is true of the library and the
// survey, so the rules hold of whatever is printed.
import printf
import unicode
import ./blocks { Block, Blocks }
import ./compare { Differences, Row }
import ./elf { Library }
import ./hints { Hints, allows_lowering, namings }
import ./layout { are_apart }
import ./pagemap { copies_of }
import ./proc { Survey }
import ./regroup { Proposal }
import ./spans { Address, PageSize, Span }
import ./suspects { CopiedPage, Suspect, names_just_what_touches }

pub spec fn counts_each_copy_once(pages: [CopiedPage], survey: Survey) -> Bool {
  pages.all_distinct(each => each.page)
    and (every each in pages { each.copies == copies_of(each.page, survey.loads) })
    and every page: Address {
      pages.any(each => each.page == page) == (copies_of(page, survey.loads) > 0)
    }
}

// Every symbol has a place, which is its block's size and suits its alignments, and none overlap.
pub spec fn places_every_symbol(
  places: [Span],
  blocks: Blocks,
  library: Library,
  hints: Hints,
) -> Bool {
  places.size == blocks.all.size
    and blocks.hold_all(library.symbols)
    and (every at, block in blocks.all {
      places[at].end - places[at].start == block.span.end - block.span.start
        and (allows_lowering(hints, at, block) or places[at].start % block.alignment == 0)
        and places[at].start % (hints.alignments.get(at) else 1) == 0
    })
    and every i in 0..places.size {
      every j in 0..i { are_apart(places[i], places[j]) }
    }
}

fn memory(page_count: Int, page_size: PageSize) -> Text {
  "{(page_count * page_size / 1024).with_commas()} KiB"
}

fn address(number: Int) -> Text { "0x{number.hex(1)}" }

fn indented(rows: [List<Text>], alignments: [unicode.Align]) -> Text {
  unicode.format_table(rows, alignments).lines().map(line => "  {line}\n").join("")
}

// Gives the names that the block has for these of its bytes.
fn names(block: Block, part: Span) -> Text {
  if block.is_unnamed() { return "(unnamed)" }
  block.symbols_in(part).map(symbol => symbol.label()).join(", ")
}

fn summary(survey: Survey, pages: [CopiedPage]) -> Text {
  copies = pages.sum(page => page.copies)
  "Measured {survey.process_count.with_noun("process", "processes")}: "
    + "{copies.with_noun("private copy", "private copies")} of {pages.size.with_noun("page")}, "
    + "costing {memory(copies, survey.page_size)}.\n"
}

fn suspect_row(suspect: Suspect, blocks: Blocks, library: Library) -> List<Text> {
  block = blocks.all[suspect.block]
  [
    address(block.span.start),
    if suspect.part == block.span {
      "{block.span.size()}"
    } else {
      "{suspect.part.size()} of {block.span.size()}"
    },
    library.sections[block.section].name,
    suspect.clue.label,
    names(block, suspect.part),
  ]
}

const differs_column = 4

fn page_listing(page: CopiedPage, survey: Survey, blocks: Blocks, library: Library) -> Text {
  page_size = survey.page_size
  var text = "Page {address(page.page * page_size)}: {page.copies.with_noun("copy", "copies")}, "
    + "{memory(page.copies, page_size)}\n"
  if page.is_cleared_by_loader {
    text.add("  The loader writes to this page, to clear the start of .bss.\n")
  }

  if not page.is_explained() { text.add("  No hint or relocation explains this page.\n") }

  var rows: List<List<Text>> = [["ADDRESS", "BYTES", "SECTION", "CLUE", "SUSPECT"]]
  for suspect in page.suspects { rows.push(suspect_row(suspect, blocks, library)) }
  differences = survey.differences else return text + indented(rows, [:left, :right])

  rows[0].insert(differs_column, "DIFFERS")
  for at, suspect in page.suspects {
    count = differences.by_row.get(Row { page: page.page, block: suspect.block })
    rows[at + 1].insert(differs_column, if count is some(processes) { "{processes}" } else { "" })
  }

  text + indented(rows, [:left, :right, :left, :left, :right])
}

pub fn costly_pages(survey: Survey, pages: [CopiedPage], blocks: Blocks, library: Library) -> Text {
  proved require counts_each_copy_once(pages, survey)
  proved require every page in pages {
    names_just_what_touches(page, survey.page_size, blocks, library)
  }

  var text = summary(survey, pages)
  if pages.is_empty() { return text }

  text.add("One write copies a whole page, so each variable below is only a suspect.\n")
  for page in pages { text.add("\n{page_listing(page, survey, blocks, library)}") }

  text
}

// Returns the places' positions, in order of address.
fn by_address(places: [Span]) -> List<Int> {
  claim is_permutation(result, range_list(0, places.size))

  List.filled_by(places.size, at => at).sorted_by(at => places[at].start)
}

fn layout_table(proposal: Proposal, blocks: Blocks, library: Library) -> Text {
  var rows: List<List<Text>> = [["NEW", "OLD", "BYTES", "ALIGN", "SECTION", "GROUP", "VARIABLE"]]
  for at in by_address(proposal.places) {
    block = blocks.all[at]
    rows.push([
      address(proposal.places[at].start),
      address(block.span.start),
      "{proposal.places[at].size()}",
      "{proposal.alignments[at]}",
      library.sections[block.section].name,
      proposal.printed_groups[at].label,
      names(block, block.span),
    ])
  }

  indented(rows, [:left, :left, :right, :right])
}

// Says what the plan makes of the pages that nothing explains, if there are any.
fn unexplained_line(pages: [CopiedPage], hints: Hints) -> Text {
  unexplained = pages.count(page => not page.is_explained())
  if unexplained == 0 { return "" }

  var line = "No hint or relocation explains {unexplained.with_noun("page")}, so all that's there "
    + "counts as written"
  if hints.behaviors.any((_, behavior) => behavior == :constant) {
    line.add(" unless it's hinted constant")
  }

  refuting = pages.count(page => page.refutes_a_hint())
  if refuting > 0 {
    line.add(
      ". On {refuting.with_noun("page")} every suspect is, so a hint must be wrong, and they all count"
    )
  }

  line + ".\n"
}

pub fn plan(
  survey: Survey,
  pages: [CopiedPage],
  proposal: Proposal,
  blocks: Blocks,
  library: Library,
  hints: Hints,
) -> Text {
  proved require counts_each_copy_once(pages, survey)
  proved require places_every_symbol(proposal.places, blocks, library, hints)

  copies = pages.sum(page => page.copies)
  saved = copies - proposal.copies_after
  text = summary(survey, pages) + unexplained_line(pages, hints)
  if saved <= 0 {
    return text + "Regrouping isn't expected to save anything, so no layout is proposed.\n"
  }

  text
    + "The layout below would leave about {proposal.copies_after.with_noun("copy", "copies")}, "
    + "saving {memory(saved, survey.page_size)} ({saved * 100 / copies}%).\n"
    + "That assumes the hints name every variable that changes.\n\n"
    + layout_table(proposal, blocks, library)
}

// Returns a hints file for what differs, which can be added to the one that was given.
pub fn drafted_hints(
  survey: Survey,
  differences: Differences,
  pages: [CopiedPage],
  blocks: Blocks,
  given: Hints,
) -> Text {
  proved require counts_each_copy_once(pages, survey)

  processes = survey.process_count.with_noun("process", "processes")
  missed = differences.missed_by(given)
  var text = ""
  for at, found in namings(missed, blocks) {
    count = differences.by_block.get(missed[at]) else panic("a missed block differs")
    if found is some(naming) {
      others = if naming.other_count > 0 { "; also names {naming.other_count} more" } else { "" }
      text.add("changes {naming.pattern}  # differs in {count} of {processes}{others}\n")
    } else {
      start = address(blocks.all[missed[at]].span.start)
      text.add("# unnamed bytes at {start} differ in {count} of {processes}\n")
    }
  }

  for page in differences.unaccounted(pages) {
    text.add("# page {address(page * survey.page_size)} was copied, but no difference was seen\n")
  }

  text
}

// What the reader should know about how complete the results are.
pub fn caveats(survey: Survey, library: Library) -> List<Text> {
  var notes = List<Text>()
  for (pid, reason) in survey.omitted {
    if reason is :older_copy | :too_little_left | :changed {
      notes.push("left out process {pid}, which {reason.message}")
    }
  }

  denied = survey.omitted.count(((_, reason)) => reason == :denied)
  if denied > 0 {
    notes.push("left out {denied.with_noun("process", "processes")} that this user may not inspect")
  }

  if survey.overlaid_count > 0 {
    notes.push(
      "{survey.overlaid_count.with_noun("process has", "processes have")} other memory in place of "
        + "some of the library's data. That's neither counted nor compared, so an estimate may be "
        + "off"
    )
  }

  if survey.locked_count > 0 {
    notes.push(
      "{survey.locked_count.with_noun("process has", "processes have")} locked some of the "
        + "library's data, and locked pages are copied whether or not they're written, so the "
        + "savings may fall short"
    )
  }

  if survey.loads.any(load => not load.forked_copies.is_empty()) {
    notes.push("a copy that forked processes still share is counted once")
  }

  has_family_in_swap = survey.loads.any(load => {
    not load.in_swap.is_empty() and survey.loads.count(other => other.base == load.base) > 1
  })

  if has_family_in_swap {
    notes.push("a copy in swap isn't counted if it may be the same one as a relative's")
  }

  unclear = survey.loads.sum(load => load.unclear_count)
  if unclear > 0 {
    notes.push(
      "didn't count {unclear.with_noun("mapping")} of a .bss page that was only read, or is shared "
        + "since a fork"
    )
  }

  if library.is_stripped {
    notes.push("the library is stripped, so only its exported variables have names")
  }

  if library.has_text_relocations() {
    notes.push("the library has text relocations, and the copies that they cause aren't counted")
  }

  if survey.differences is not none {
    in_swap = survey.loads.sum(load => load.in_swap.size)
    if in_swap > 0 {
      notes.push("didn't compare {in_swap.with_noun("page")} in swap")
    }

    notes.push("a write that leaves the bytes as they were isn't seen")
  }

  notes
}

const most_named = 5

// Names the first few of the blocks at these positions, and counts any others.
fn first_few(positions: [Size], blocks: Blocks) -> Text {
  named = positions.first_items(most_named).map(at => names(blocks.all[at], blocks.all[at].span))

  // Commas already come between one variable's names.
  var listed = named.join("; ")
  if positions.size > most_named { listed.add("; and {positions.size - most_named} more") }
  printf.replace_control_chars(listed)
}

pub fn missed_variables(missed: [Size], blocks: Blocks) -> Text {
  "these variables differ, but the hints don't say that they change: {first_few(missed, blocks)}"
}

// Returns a note on the small written variables that each have to start a page, though no hint says
// so, if there are any.
pub fn chance_alignments(
  proposal: Proposal,
  blocks: Blocks,
  hints: Hints,
  page_size: PageSize,
) -> Text? {
  var found = List<Size>()
  for at, block in blocks.all {
    if proposal.printed_groups[at] != :written or block.is_unnamed() { continue }

    alignment = proposal.alignments[at]
    if block.span.size() < page_size <= alignment and hints.alignments.get(at) != alignment {
      found.push(at)
    }
  }

  if found.is_empty() { return none }

  "these written variables keep an alignment of a page or more, perhaps by chance: "
    + "{first_few(found, blocks)}. If one needs less, add `align NAME BYTES only` for "
    + "each of its names"
}
