// Words the results.
import unicode
import ./blocks { Block, Blocks }
import ./elf { Library }
import ./proc { Survey }
import ./regroup { Proposal }
import ./spans { PageSize, Span }
import ./suspects { CopiedPage, Suspect }

fn memory(page_count: Int, page_size: PageSize) -> Text {
  "{(page_count * page_size / 1024).with_commas()} KiB"
}

fn address(number: Int) -> Text { "0x{number.hex(1)}" }

fn indented(rows: [List<Text>], alignments: [unicode.Align]) -> Text {
  unicode.format_table(rows, alignments).lines().map(line => "  {line}\n").join("")
}

// Gives the names that the block has for these of its bytes.
fn names(block: Block, part: Span) -> Text {
  if block.is_unnamed() { return "(unnamed)" }
  block.symbols
    .filter(symbol => symbol.span.overlaps(part))
    .map(symbol => symbol.label())
    .join(", ")
}

fn summary(survey: Survey, pages: [CopiedPage]) -> Text {
  copies = pages.sum(page => page.copies)
  "Measured {survey.process_count.with_noun("process", "processes")}: "
    + "{copies.with_noun("private copy", "private copies")} of {pages.size.with_noun("page")}, "
    + "costing {memory(copies, survey.page_size)}.\n"
}

fn suspect_row(suspect: Suspect, blocks: Blocks, library: Library) -> List<Text> {
  block = blocks.all[suspect.block]
  [
    address(block.span.start),
    if suspect.part == block.span {
      "{block.span.size()}"
    } else {
      "{suspect.part.size()} of {block.span.size()}"
    },
    library.sections[block.section].name,
    suspect.clue.label,
    names(block, suspect.part),
  ]
}

fn page_listing(page: CopiedPage, page_size: PageSize, blocks: Blocks, library: Library) -> Text {
  var text = "Page {address(page.page * page_size)}: {page.copies.with_noun("copy", "copies")}, "
    + "{memory(page.copies, page_size)}\n"
  if page.is_cleared_by_loader {
    text.add("  The loader writes to this page, to clear the start of .bss.\n")
  }

  if not page.is_explained() { text.add("  No hint or relocation explains this page.\n") }

  var rows: List<List<Text>> = [["ADDRESS", "BYTES", "SECTION", "CLUE", "SUSPECT"]]
  for suspect in page.suspects { rows.push(suspect_row(suspect, blocks, library)) }
  text + indented(rows, [:left, :right])
}

pub fn costly_pages(survey: Survey, pages: [CopiedPage], blocks: Blocks, library: Library) -> Text {
  var text = summary(survey, pages)
  if pages.is_empty() { return text }

  text.add("One write copies a whole page, so each variable below is only a suspect.\n")
  for page in pages {
    text.add("\n{page_listing(page, survey.page_size, blocks, library)}")
  }

  text
}

fn layout_table(proposal: Proposal, blocks: Blocks, library: Library) -> Text {
  var rows: List<List<Text>> = [["NEW", "OLD", "BYTES", "ALIGN", "SECTION", "GROUP", "VARIABLE"]]
  for at in List.filled_by(blocks.all.size, at => at).sorted_by(at => proposal.places[at].start) {
    block = blocks.all[at]
    rows.push([
      address(proposal.places[at].start),
      address(block.span.start),
      "{proposal.places[at].size()}",
      "{proposal.alignments[at]}",
      library.sections[block.section].name,
      proposal.groups[at].label,
      names(block, block.span),
    ])
  }

  indented(rows, [:left, :left, :right, :right])
}

pub fn plan(
  survey: Survey,
  pages: [CopiedPage],
  proposal: Proposal,
  blocks: Blocks,
  library: Library,
) -> Text {
  copies = pages.sum(page => page.copies)
  saved = copies - proposal.copies_after
  var text = summary(survey, pages)
  unexplained = pages.count(page => not page.is_explained())
  if unexplained > 0 {
    text.add(
      "No hint or relocation explains {unexplained.with_noun("page")}, so all that's there counts as written.\n"
    )
  }

  if saved <= 0 {
    return text + "Regrouping isn't expected to save anything, so no layout is proposed.\n"
  }

  text
    + "The layout below would leave about {proposal.copies_after.with_noun("copy", "copies")}, "
    + "saving {memory(saved, survey.page_size)} ({saved * 100 / copies}%).\n"
    + "That assumes the hints name every variable that changes.\n\n"
    + layout_table(proposal, blocks, library)
}

// What the reader should know about how complete the results are.
pub fn caveats(survey: Survey, library: Library) -> List<Text> {
  var notes = List<Text>()
  for (pid, reason) in survey.omitted {
    if reason is :older_copy | :changed {
      notes.push("left out process {pid}, which {reason.message}")
    }
  }

  denied = survey.omitted.count(((_, reason)) => reason == :denied)
  if denied > 0 {
    notes.push("left out {denied.with_noun("process", "processes")} that this user may not inspect")
  }

  if survey.loads.any(load => not load.forked_copies.is_empty()) {
    notes.push("a copy that forked processes still share is counted once")
  }

  unclear = survey.loads.sum(load => load.unclear_count)
  if unclear > 0 {
    notes.push(
      "didn't count {unclear.with_noun("mapping")} of a .bss page that was only read, or is shared "
        + "since a fork"
    )
  }

  if library.is_stripped {
    notes.push("the library is stripped, so only its exported variables have names")
  }

  notes
}
