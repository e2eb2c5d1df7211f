// Words the results.
import ./elf { Library }
import ./pagemap
import ./proc { Survey }
import ./spans { PageSize }

fn memory(page_count: Int, page_size: PageSize) -> Text {
  "{(page_count * page_size / 1024).with_commas()} KiB"
}

pub fn summary(survey: Survey) -> Text {
  owners = pagemap.copies_by_owner(survey.loads)
  copies = owners.sum(pages => pages.size)
  pages = Set.of(owners.flat_map(pages => copy pages)).size
  "Measured {survey.process_count.with_noun("process", "processes")}: "
    + "{copies.with_noun("private copy", "private copies")} of {pages.with_noun("page")}, "
    + "costing {memory(copies, survey.page_size)}.\n"
}

// What the reader should know about how complete the results are.
pub fn caveats(survey: Survey, library: Library) -> List<Text> {
  var notes = List<Text>()
  for (pid, reason) in survey.omitted {
    if reason is :older_copy | :changed {
      notes.push("left out process {pid}, which {reason.message}")
    }
  }

  denied = survey.omitted.count(((_, reason)) => reason == :denied)
  if denied > 0 {
    notes.push("left out {denied.with_noun("process", "processes")} that this user may not inspect")
  }

  if survey.loads.any(load => not load.forked_copies.is_empty()) {
    notes.push("a copy that forked processes still share is counted once")
  }

  unclear = survey.loads.sum(load => load.unclear_count)
  if unclear > 0 {
    notes.push(
      "didn't count {unclear.with_noun("mapping")} of a .bss page that was only read, or is shared "
        + "since a fork"
    )
  }

  if library.is_stripped {
    notes.push("the library is stripped, so only its exported variables have names")
  }

  notes
}
