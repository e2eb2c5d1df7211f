// What `plan` proposes, estimates and notes.
import server/scenarios { CommandResult, run_command, write_file }
import ../samples { Area, Sample }
import ./drawn_store { Family, Helpers, HintedVariable, HintedVariables, start_all, write_drawn }
import ./machine { start_helper, with_machine }
import ./output { estimate_for, failure, number, written_in }

test "proposes a layout, and estimates what it saves" with scenarios {
  with_machine(() => {
    start_helper(20, "cccc.c")
    start_helper(30, "ccsc..")
    write_file("hints", "changes frames\nchanges session\nchanges net.c:*\nalign session 64\n")
    expected = """
      Measured 2 processes: 8 private copies of 5 pages, costing 32 KiB.
      The layout below would leave about 4 copies, saving 16 KiB (50%).
      That assumes the hints name every variable that changes.

        NEW     OLD     BYTES  ALIGN  SECTION       GROUP    VARIABLE
        0x1f00  0x1f00    256     32  .data.rel.ro  written  handlers
        0x2000  0x3008   6136      8  .data         quiet    prices
        0x37f8  0x2004   4084      4  .data         quiet    palette
        0x4800  0x2000      4     32  .data         written  frames
        0x4840  0x2ff8     16     64  .data         written  session
        0x4860  0x4800      4     32  .bss          written  net.c:retries
        0x4880  0x6000      4     32  .bss          written  net.c:errors
        0x4884  0x4804   6140      4  .bss          quiet    cache
        0x6080  0x6004   4092      4  .bss          quiet    spare

      """
    expect run_command("plan store.so --hints hints") == CommandResult { stdout: expected }
  })
}

test "proposes nothing if the hints don't explain the copies" with scenarios {
  with_machine(() => {
    start_helper(20, "ccsc..")
    write_file("hints", "")
    expect run_command("plan store.so --hints hints").stdout.lines()[1..] == [
      "No hint or relocation explains 1 page, so all that's there counts as written.",
      "Regrouping isn't expected to save anything, so no layout is proposed.",
    ]
  })
}

test "a constant is quiet on a page that nothing explains, unless all that's there is one"
    with scenarios {
  with_machine(() => {
    variables: List<(Text, Int, Int)> = [
      ("before", 0x2000, 0x7e0),
      ("lock", 0x27e0, 32),
      ("after", 0x2800, 0x1fe0),
      ("hits", 0x47e0, 32),
      ("misses", 0x4800, 32),
      ("cache", 0x4820, 0x27c0),
      ("errors", 0x6fe0, 32),
    ]

    write_file("store.so", Sample { variables }.bytes())
    start_helper(20, "scsc.c")
    unless = " unless it's hinted constant"
    refuted = ". On 1 page every suspect is, so a hint must be wrong, and they all count"
    (hint_text, ending, written, estimate) = each(
      ("constant before\nconstant after", unless, "hits lock", 1),
      ("constant before", unless, "after hits lock", 2),
      ("constant *", unless + refuted, "after before hits lock", 2),
      ("constant hits", "", "after before hits lock", 2),
    )

    write_file("hints", "{hint_text}\nchanges hits\nchanges misses\nchanges errors\n")
    run = run_command("plan store.so --hints hints")
    expect run.stdout.lines()[..2] == [
      "Measured 1 process: 3 private copies of 3 pages, costing 12 KiB.",
      "No hint or relocation explains 1 page, so all that's there counts as written{ending}.",
    ]

    expect written_in(run.stdout).join(" ") == written and estimate_for("") == estimate
  })
}

// Plans for a library whose data is aligned to two pages, and returns what's on standard error.
fn plan_notes(variables: List<(Text, Int, Int)>, states: Str, hint_text: Str) -> Text {
  sections = Sample {}.sections.map(area => Area { ..area, alignment: 8192 })
  write_file("store.so", Sample { sections, variables }.bytes())
  write_file("hints", hint_text)
  start_helper(20, states)
  expect run_command("pages store.so --hints hints").stderr == ""
  run = run_command("plan store.so --hints hints")
  expect run.exit_code == 0
  run.stderr
}

fn chance_note(listed: Str) -> Text {
  "spoilers: note: these written variables keep an alignment of a page or more, perhaps by chance: "
    + "{listed}. If one needs less, add `align NAME BYTES only` for each of its names\n"
}

test "notes a small written variable that keeps a page's alignment, unless a hint states that"
    with scenarios {
  with_machine(() => {
    size = each(4, 4095, 4096)
    (start, had) = each((0x2000, 8192), (0x2800, 2048), (0x3000, 4096))
    stated = each(1, 64, 4096, 8192)
    is_only = each(false, true)
    is_copied = each(false, true)
    hint_text = "changes hits\nalign hits {stated} {if is_only { "only" } else { "" }}"
    notes =
      plan_notes([("hits", start, size)], if is_copied { "ccc..." } else { "c....." }, hint_text)
    is_noted = is_copied and size < 4096 and had >= 4096 and had > stated and not is_only
    expect notes == if is_noted { chance_note("hits") } else { "" }
  })
}

test "that note gives the first five by address, with all their names, and is safe to print"
    with scenarios {
  with_machine(() => {
    variables: List<(Text, Int, Int)> = [
      ("a", 0x6000, 4),
      ("b\n", 0x5000, 4),
      ("net.c:c", 0x4000, 4),
      ("d", 0x3000, 4),
      ("also_d", 0x3000, 4),
      ("e", 0x2000, 4),
    ]

    expect plan_notes(variables, "cccccc", "changes *\nalign d 4 only")
      == chance_note("e; d, also_d; net.c:c; b\u{fffd}; a")

    // On a page that nothing explains, a variable counts as written without a hint.
    expect plan_notes(variables, "ccsss.", "") == chance_note("e")
  })
}

test "refuses alignments that no memory could hold" with scenarios {
  with_machine(() => {
    start_helper(20, "ccsc..")
    write_file("hints", "align * {1 << 56}")
    expect run_command("plan store.so --hints hints")
      == failure(2, "with those alignments, the data doesn't fit in memory")
  })
}

test "the estimate for several families is the sum of their own" (helpers: Helpers) with scenarios {
  with_machine(() => {
    // Each helper has written to pages 2 and 4, so each family has something to save.
    write_file("hints", "changes frames\nchanges session\nchanges net.c:*\n")
    start_all(helpers.map(helper => {
      var written = copy helper
      written.states[1] = if helper.states[1] == :copied { :copied } else { :forked }
      written.states[3] = written.states[1]
      written.states[4] = :untouched
      written
    }))

    var options = Map<Family, Text>()
    for at, helper in helpers {
      options.get_or_insert(helper.family, "").add(" -p {20 + at}")
    }

    apart = options.values().sum(chosen => estimate_for(chosen) else panic("there's a layout"))
    expect estimate_for("") == apart
  })
}

test "a printed layout has each variable once, with its size and alignments, and none overlap" (
  drawn: HintedVariables,
) with scenarios {
  with_machine(() => {
    // A counter on each of pages 2, 3 and 4 makes sure that there's something to save.
    counter = HintedVariable { gap: 0, size: 32, is_hinted: true, constant: none, stated: none }
    spacer = HintedVariable { ..counter, size: 4064, is_hinted: false }
    shelves: List<HintedVariable> = [counter, spacer, counter, spacer, counter]
    all = shelves + drawn
    variables = write_drawn(all)
    start_helper(20, "sccc..")
    output = run_command("plan store.so --hints hints").stdout
    if output.contains("no layout is proposed") { return }

    var end = 0, found = List<(Text, Int, Int)>()
    for line in output.lines().filter(line => line.starts_with("  0x")) {
      words = line.words().list()
      (place, start, size) = (number(words[0]), number(words[1]), number(words[2]))
      expect place >= end and place % number(words[3]) == 0
      end = place + size
      at = variables.find_where(((name, _, _)) => line.ends_with(" {name}")) else continue
      found.push((variables[at].0, start, size))
      expect number(words[3]) == max(start.gcd(32), 1 << (all[at].stated else 0))
    }

    expect found.sorted() == variables.sorted()
  })
}
