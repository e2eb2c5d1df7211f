// What `pages` counts and lists.
import server/scenarios { CommandResult, run_command, write_file }
import ../samples { Sample }
import ./drawn_store { Helper, Helpers, HintedVariables, start_all, write_drawn }
import ./machine { start_helper, start_in_family, store, with_machine }

test "lists the costliest pages first, and a variable on every page that it touches"
    with scenarios {
  with_machine(() => {
    start_helper(20, "cccc..")
    start_helper(30, "cscc..")
    expected = """
      Measured 2 processes: 7 private copies of 4 pages, costing 28 KiB.
      One write copies a whole page, so each variable below is only a suspect.

      Page 0x1000: 2 copies, 8 KiB
        ADDRESS  BYTES  SECTION       CLUE       SUSPECT
        0x1f00     256  .data.rel.ro  relocated  handlers

      Page 0x3000: 2 copies, 8 KiB
        No hint or relocation explains this page.
        ADDRESS         BYTES  SECTION  CLUE  SUSPECT
        0x2ff8        8 of 16  .data          session
        0x3008   4088 of 6136  .data          prices

      Page 0x4000: 2 copies, 8 KiB
        The loader writes to this page, to clear the start of .bss.
        ADDRESS         BYTES  SECTION  CLUE  SUSPECT
        0x3008   2048 of 6136  .data          prices
        0x4800              4  .bss           net.c:retries
        0x4804   2044 of 6140  .bss           cache

      Page 0x2000: 1 copy, 4 KiB
        ADDRESS    BYTES  SECTION  CLUE     SUSPECT
        0x2000         4  .data    changes  frames
        0x2004      4084  .data             palette
        0x2ff8   8 of 16  .data             session

      """
    write_file("hints", "changes frames\n")
    expect run_command("pages store.so --hints hints") == CommandResult { stdout: expected }
  })
}

test "a constant is still listed, and explains no page unless the loader writes to it there"
    with scenarios {
  with_machine(() => {
    variables: List<(Text, Int, Int)> = [("frames", 0x2000, 4), ("menu", 0x2004, 0x1ffc)]
    write_file("store.so", Sample { variables, relocations: [0x2008] }.bytes())
    start_helper(20, "sccs..")
    expected = """
      Measured 1 process: 2 private copies of 2 pages, costing 8 KiB.
      One write copies a whole page, so each variable below is only a suspect.

      Page 0x2000: 1 copy, 4 KiB
        ADDRESS         BYTES  SECTION  CLUE       SUSPECT
        0x2000              4  .data    constant   frames
        0x2004   4092 of 8188  .data    relocated  menu

      Page 0x3000: 1 copy, 4 KiB
        No hint or relocation explains this page.
        ADDRESS         BYTES  SECTION  CLUE      SUSPECT
        0x2004   4096 of 8188  .data    constant  menu

      """
    write_file("hints", "constant *\n")
    expect run_command("pages store.so --hints hints") == CommandResult { stdout: expected }

    // This relocation has the loader copy all of the table.
    write_file("store.so", Sample { variables, typed_relocations: [(0x2004, 5)] }.bytes())
    start_helper(20, "sscs..")
    expect run_command("pages store.so --hints hints").stdout.lines()[4..] == [
      "  ADDRESS         BYTES  SECTION  CLUE       SUSPECT",
      "  0x2004   4096 of 8188  .data    relocated  menu",
    ]
  })
}

test "a name within a larger variable is listed only on its own page, and is safe to print"
    with scenarios {
  with_machine(() => {
    variables: List<(Text, Int, Int)> = [("whole", 0x2000, 0x2000), ("part\u{1b}", 0x3000, 8)]
    write_file("store.so", Sample { variables }.bytes())
    start_helper(20, "sccs..")
    output = run_command("pages store.so").stdout
    rows = output.lines().filter(line => line.contains(".data"))
    expect rows[0].ends_with(" whole") and rows[1].ends_with(" whole, part\u{fffd}")
  })
}

// A copy from before a fork stays one copy when it goes to swap, but shows there in each relative.
test "a family's copy is still counted once when it's in swap" with scenarios {
  with_machine(() => {
    for pid in 20..30 { start_in_family(1, pid, "wssw.w") }
    run = run_command("pages store.so")
    expect run.stdout.starts_with("Measured 10 processes: 3 private copies of 3 pages")
    expect run.stderr
      == "spoilers: note: a copy in swap isn't counted if it may be the same one as a relative's\n"
    expect run_command("pages store.so -p 20").stderr == ""
  })
}

test "text relocations of either form add a note, and change nothing else" with scenarios {
  with_machine(() => {
    write_file("hints", "changes frames\nchanges net.c:*\n")
    command = "{each("pages", "plan")} store.so --hints hints"
    start_helper(20, "ccsc.c")
    plain = run_command(command)
    expect plain.exit_code == 0 and plain.stderr == ""

    // The code's segment has the words from 0 to 0x4f8.
    word = each(0, 0x400, 0x4f8)
    unpacked = Sample { ..store, relocations: store.relocations + [word] }
    write_file("store.so", each(unpacked, Sample { ..store, packed_relocations: [word] }).bytes())
    start_helper(20, "ccsc.c")
    note = "the library has text relocations, and the copies that they cause aren't counted"
    expect run_command(command) == CommandResult { ..plain, stderr: "spoilers: note: {note}\n" }
  })
}

// Pages 5 and 6 aren't from the file, so there a forked copy can't be told from the page of zeros.
fn model_copies(helpers: [Helper], page: Int) -> Int {
  [0, 1, 2].sum(family => {
    states = helpers.filter(each => each.family == family).map(each => each.states[page - 1])
    in_ram = states.count(state => state == :copied) + Int(page <= 4 and states.has(:forked))
    max(in_ram, Int(states.has(:swapped)))
  })
}

fn single_spaced(line: Str) -> Text { line.words().list().join(" ") }

test "each copied page is printed with its copies, and with just the variables that touch it" (
  drawn: HintedVariables,
  helpers: Helpers,
) with scenarios {
  with_machine(() => {
    variables = write_drawn(drawn)
    start_all(helpers)

    var expected = List<Text>()
    for page in [1, 2, 3, 4, 5, 6].sorted_by(page => -model_copies(helpers, page)) {
      copies = model_copies(helpers, page)
      if copies == 0 { continue }

      expected.push("Page 0x{page}000: {copies.with_noun("copy", "copies")}, {4 * copies} KiB")
      for at, (name, start, size) in variables {
        there = min(start + size, (page + 1) * 4096) - max(start, page * 4096)
        if there <= 0 { continue }

        bytes = if there == size { "{size}" } else { "{there} of {size}" }
        section = if start < 0x4800 { ".data" } else { ".bss" }
        expected.push(single_spaced("0x{start.hex(1)} {bytes} {section} {drawn[at].clue()} {name}"))
      }
    }

    output = run_command("pages store.so --hints hints").stdout
    printed = output.lines().map(line => single_spaced(line)).filter(line => {
      line.starts_with("Page") or line.starts_with("0x") and not line.ends_with("(unnamed)")
    })

    expect printed == expected
    expect expected.is_empty() or output.contains("each variable below is only a suspect")
    total = [1, 2, 3, 4, 5, 6].sum(page => model_copies(helpers, page))
    expect output.contains(": {total} private cop") and output.contains("costing {4 * total} KiB.")
  })
}
