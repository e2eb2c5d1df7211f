// These tests run the real main on a simulated machine, whose /proc is made of plain files.
import server/scenarios { CommandResult, run_command, write_file }
import ./drawing { Slot, laid_out }
import ./samples { Area, Sample, entries, loaded_maps }

const store = Sample {
  variables: [
    ("handlers", 0x1f00, 0x100),
    ("frames", 0x2000, 4),
    ("palette", 0x2004, 0xff4),
    ("session", 0x2ff8, 16),
    ("prices", 0x3008, 0x17f8),
    ("net.c:retries", 0x4800, 4),
    ("cache", 0x4804, 0x17fc),
    ("net.c:errors", 0x6000, 4),
    ("spare", 0x6004, 0xffc),
  ],
  relocations: [0x1f00],
}

fn operand(name: Str) -> Text {
  for argument in Env.args() {
    if argument.strip_prefix("{name}=") is some(value) { return value }
  }

  panic("dd is given each operand")
}

// Reading a page that isn't in RAM would map it, and the file's pages have nothing to show.
fn check_pages_read(folder: Str, skip: Int, count: Int) {
  flags = io.read(system.any_path("{folder}/pagemap"))
  for page in skip / 4096..(skip + count).ceil_div(4096) {
    if flags[8 * page + 7] is not 0x80 | 0x81 { panic("only copies in RAM are read") }
  }
}

// If the file /exit exists, the process ends just as its flags are read. If the file NAME.error
// does, reading NAME fails with those words, or ends the process if there are none.
fn fake_dd(_name: Str) -> u8 {
  // With any other operand, such as of=, dd could write to the process.
  if Env.args().map(argument => "{argument.cut('=').0}") != ["bs", "iflag", "if", "skip", "count"] {
    panic("dd is only asked to read")
  }

  path = operand("if")
  skip = operand("skip").to_int() else panic("skip is a number")
  count = operand("count").to_int() else panic("count is a number")
  {
    if io.exists("/exit") {
      io.remove_tree(system.any_path(path.trim_suffix("/pagemap")))
    }

    if path.strip_suffix("/mem") is some(folder) { check_pages_read(folder, skip, count) }
    if io.exists(system.any_path("{path}.error")) {
      words = io.read_text(system.any_path("{path}.error"))
      if words.is_empty() {
        io.remove_tree(system.any_path(path.cut_last('/').0))
        return 0
      }

      io.print_error("dd: error reading '{path}': {words}\n0+0 records in")
      return 1
    }

    io.write_stdout(io.read(system.any_path(path))[skip..].first_items(count))
  } catch e {
    // The real one words its errors in the user's language.
    is_plain = Env.get("LC_ALL") is some(locale) and locale == "C"
    denied = if is_plain { "Permission denied" } else { "Keine Berechtigung" }
    reason = if e.reason is :denied { denied } else { "{e.reason}" }
    io.print_error("dd: failed to open '{path}': {reason}")
    return 1
  }

  0
}

fn with_machine(scene: fn()) {
  auxv = [u64(33), 1, 6, 4096, 0, 0].flat_map(word => copy word.le_bytes()[..])
  scenarios.run(
    main,
    autostart: false,
    files: [
      ("store.so", store.bytes()),
      ("/proc/self/auxv", auxv),
      ("/proc/1/status", "Tgid:\t1\n"),
      ("/proc/1/maps", ""),
      ("/proc/1/task/1/maps", ""),
    ],
    other_programs: fake_dd,
    scene,
  )
}

fn store_file() -> Text {
  stat = io.stat("store.so") catch e { panic("{e}") }
  "00:00 {stat?.inode else 0} /here/store.so"
}

fn store_maps(base: Int) -> Text { loaded_maps(base, store_file()) }

// `states` has a letter for each of the pages from 1 to 6, as `entries` takes them.
fn write_memory(folder: Str, first_page: Int, states: Str) {
  write_file("{folder}/status", "VmLck:\t       0 kB\n")
  write_file("{folder}/maps", store_maps(first_page * 4096))
  write_file("{folder}/pagemap", entries("c".repeat(first_page + 1) + states + "cc"))
}

fn write_status(id: Int, pid: Int) {
  write_file("/proc/{id}/status", "Name:\tTgid: 7\nTgid:\t{pid}\nPid:\t{id}\nVmLck:\t       0 kB\n")
}

// A family's number is the page that it has loaded the library at.
fn start_in_family(family: Int, pid: Int, states: Str) {
  write_memory("/proc/{pid}", family, states)
  write_status(pid, pid)
}

fn start_helper(pid: Int, states: Str) { start_in_family(pid, pid, states) }

fn failure(exit_code: u8, message: Str) -> CommandResult {
  CommandResult { exit_code, stderr: "spoilers: {message}\n" }
}

fn first_line(arguments: Str) -> Text { run_command(arguments).stdout.cut('\n').0 }

test "measures every process with the library, or just those that are chosen" with scenarios {
  with_machine(() => {
    start_helper(20, "ccsc.c")
    start_helper(30, "cssc..")
    expect first_line("pages store.so")
      == "Measured 2 processes: 6 private copies of 4 pages, costing 24 KiB."
    expect first_line("pages store.so -p 30 -p 30")
      == "Measured 1 process: 2 private copies of 2 pages, costing 8 KiB."
  })
}

test "lists the costliest pages first, and a variable on every page that it touches"
    with scenarios {
  with_machine(() => {
    start_helper(20, "cccc..")
    start_helper(30, "cscc..")
    expected = """
      Measured 2 processes: 7 private copies of 4 pages, costing 28 KiB.
      One write copies a whole page, so each variable below is only a suspect.

      Page 0x1000: 2 copies, 8 KiB
        ADDRESS  BYTES  SECTION       CLUE       SUSPECT
        0x1f00     256  .data.rel.ro  relocated  handlers

      Page 0x3000: 2 copies, 8 KiB
        No hint or relocation explains this page.
        ADDRESS         BYTES  SECTION  CLUE  SUSPECT
        0x2ff8        8 of 16  .data          session
        0x3008   4088 of 6136  .data          prices

      Page 0x4000: 2 copies, 8 KiB
        The loader writes to this page, to clear the start of .bss.
        ADDRESS         BYTES  SECTION  CLUE  SUSPECT
        0x3008   2048 of 6136  .data          prices
        0x4800              4  .bss           net.c:retries
        0x4804   2044 of 6140  .bss           cache

      Page 0x2000: 1 copy, 4 KiB
        ADDRESS    BYTES  SECTION  CLUE     SUSPECT
        0x2000         4  .data    changes  frames
        0x2004      4084  .data             palette
        0x2ff8   8 of 16  .data             session

      """
    write_file("hints", "changes frames\n")
    expect run_command("pages store.so --hints hints") == CommandResult { stdout: expected }
  })
}

test "a constant is still listed, and explains no page unless the loader writes to it there"
    with scenarios {
  with_machine(() => {
    variables: List<(Text, Int, Int)> = [("frames", 0x2000, 4), ("menu", 0x2004, 0x1ffc)]
    write_file("store.so", Sample { variables, relocations: [0x2008] }.bytes())
    start_helper(20, "sccs..")
    expected = """
      Measured 1 process: 2 private copies of 2 pages, costing 8 KiB.
      One write copies a whole page, so each variable below is only a suspect.

      Page 0x2000: 1 copy, 4 KiB
        ADDRESS         BYTES  SECTION  CLUE       SUSPECT
        0x2000              4  .data    constant   frames
        0x2004   4092 of 8188  .data    relocated  menu

      Page 0x3000: 1 copy, 4 KiB
        No hint or relocation explains this page.
        ADDRESS         BYTES  SECTION  CLUE      SUSPECT
        0x2004   4096 of 8188  .data    constant  menu

      """
    write_file("hints", "constant *\n")
    expect run_command("pages store.so --hints hints") == CommandResult { stdout: expected }

    // This relocation has the loader copy all of the table.
    write_file("store.so", Sample { variables, typed_relocations: [(0x2004, 5)] }.bytes())
    start_helper(20, "sscs..")
    expect run_command("pages store.so --hints hints").stdout.lines()[4..] == [
      "  ADDRESS         BYTES  SECTION  CLUE       SUSPECT",
      "  0x2004   4096 of 8188  .data    relocated  menu",
    ]
  })
}

test "a name within a larger variable is listed only on its own page, and is safe to print"
    with scenarios {
  with_machine(() => {
    variables: List<(Text, Int, Int)> = [("whole", 0x2000, 0x2000), ("part\u{1b}", 0x3000, 8)]
    write_file("store.so", Sample { variables }.bytes())
    start_helper(20, "sccs..")
    output = run_command("pages store.so").stdout
    rows = output.lines().filter(line => line.contains(".data"))
    expect rows[0].ends_with(" whole") and rows[1].ends_with(" whole, part\u{fffd}")
  })
}

test "proposes a layout, and estimates what it saves" with scenarios {
  with_machine(() => {
    start_helper(20, "cccc.c")
    start_helper(30, "ccsc..")
    write_file("hints", "changes frames\nchanges session\nchanges net.c:*\nalign session 64\n")
    expected = """
      Measured 2 processes: 8 private copies of 5 pages, costing 32 KiB.
      The layout below would leave about 4 copies, saving 16 KiB (50%).
      That assumes the hints name every variable that changes.

        NEW     OLD     BYTES  ALIGN  SECTION       GROUP    VARIABLE
        0x1f00  0x1f00    256     32  .data.rel.ro  written  handlers
        0x2000  0x3008   6136      8  .data         quiet    prices
        0x37f8  0x2004   4084      4  .data         quiet    palette
        0x4800  0x2000      4     32  .data         written  frames
        0x4840  0x2ff8     16     64  .data         written  session
        0x4860  0x4800      4     32  .bss          written  net.c:retries
        0x4880  0x6000      4     32  .bss          written  net.c:errors
        0x4884  0x4804   6140      4  .bss          quiet    cache
        0x6080  0x6004   4092      4  .bss          quiet    spare

      """
    expect run_command("plan store.so --hints hints") == CommandResult { stdout: expected }
  })
}

test "proposes nothing if the hints don't explain the copies" with scenarios {
  with_machine(() => {
    start_helper(20, "ccsc..")
    write_file("hints", "")
    expect run_command("plan store.so --hints hints").stdout.lines()[1..] == [
      "No hint or relocation explains 1 page, so all that's there counts as written.",
      "Regrouping isn't expected to save anything, so no layout is proposed.",
    ]
  })
}

// Returns the variables of .data that a plan calls written, in order of name.
fn written_in(plan: Str) -> List<Text> {
  rows = plan.lines().filter(line => line.contains(" .data ") and line.contains(" written "))
  rows.map(row => "{row.cut_last(' ').1 else ""}").sorted()
}

test "a constant is quiet on a page that nothing explains, unless all that's there is one"
    with scenarios {
  with_machine(() => {
    variables: List<(Text, Int, Int)> = [
      ("before", 0x2000, 0x7e0),
      ("lock", 0x27e0, 32),
      ("after", 0x2800, 0x1fe0),
      ("hits", 0x47e0, 32),
      ("misses", 0x4800, 32),
      ("cache", 0x4820, 0x27c0),
      ("errors", 0x6fe0, 32),
    ]

    write_file("store.so", Sample { variables }.bytes())
    start_helper(20, "scsc.c")
    unless = " unless it's hinted constant"
    refuted = ". On 1 page every suspect is, so a hint must be wrong, and they all count"
    (hint_text, ending, written, estimate) = each(
      ("constant before\nconstant after", unless, "hits lock", 1),
      ("constant before", unless, "after hits lock", 2),
      ("constant *", unless + refuted, "after before hits lock", 2),
      ("constant hits", "", "after before hits lock", 2),
    )

    write_file("hints", "{hint_text}\nchanges hits\nchanges misses\nchanges errors\n")
    run = run_command("plan store.so --hints hints")
    expect run.stdout.lines()[..2] == [
      "Measured 1 process: 3 private copies of 3 pages, costing 12 KiB.",
      "No hint or relocation explains 1 page, so all that's there counts as written{ending}.",
    ]

    expect written_in(run.stdout).join(" ") == written and estimate_for("") == estimate
  })
}

// Plans for a library whose data is aligned to two pages, and returns what's on standard error.
fn plan_notes(variables: List<(Text, Int, Int)>, states: Str, hint_text: Str) -> Text {
  sections = Sample {}.sections.map(area => Area { ..area, alignment: 8192 })
  write_file("store.so", Sample { sections, variables }.bytes())
  write_file("hints", hint_text)
  start_helper(20, states)
  expect run_command("pages store.so --hints hints").stderr == ""
  run = run_command("plan store.so --hints hints")
  expect run.exit_code == 0
  run.stderr
}

fn chance_note(listed: Str) -> Text {
  "spoilers: note: these written variables keep an alignment of a page or more, perhaps by chance: "
    + "{listed}. If one needs less, add `align NAME BYTES only` for each of its names\n"
}

test "notes a small written variable that keeps a page's alignment, unless a hint states that"
    with scenarios {
  with_machine(() => {
    size = each(4, 4095, 4096)
    (start, had) = each((0x2000, 8192), (0x2800, 2048), (0x3000, 4096))
    stated = each(1, 64, 4096, 8192)
    is_only = each(false, true)
    is_copied = each(false, true)
    hint_text = "changes hits\nalign hits {stated} {if is_only { "only" } else { "" }}"
    notes =
      plan_notes([("hits", start, size)], if is_copied { "ccc..." } else { "c....." }, hint_text)
    is_noted = is_copied and size < 4096 and had >= 4096 and had > stated and not is_only
    expect notes == if is_noted { chance_note("hits") } else { "" }
  })
}

test "that note gives the first five by address, with all their names, and is safe to print"
    with scenarios {
  with_machine(() => {
    variables: List<(Text, Int, Int)> = [
      ("a", 0x6000, 4),
      ("b\n", 0x5000, 4),
      ("net.c:c", 0x4000, 4),
      ("d", 0x3000, 4),
      ("also_d", 0x3000, 4),
      ("e", 0x2000, 4),
    ]

    expect plan_notes(variables, "cccccc", "changes *\nalign d 4 only")
      == chance_note("e; d, also_d; net.c:c; b\u{fffd}; a")

    // On a page that nothing explains, a variable counts as written without a hint.
    expect plan_notes(variables, "ccsss.", "") == chance_note("e")
  })
}

test "refuses alignments that no memory could hold" with scenarios {
  with_machine(() => {
    start_helper(20, "ccsc..")
    write_file("hints", "align * {1 << 56}")
    expect run_command("plan store.so --hints hints")
      == failure(2, "with those alignments, the data doesn't fit in memory")
  })
}

test "says why a process can't be measured" with scenarios {
  with_machine(() => {
    expect run_command("pages store.so")
      == failure(1, "found no process that has loaded /here/store.so")
    expect run_command("pages store.so -p 1") == failure(1, "process 1 hasn't loaded the library")
    expect run_command("pages store.so -p 99") == failure(1, "process 99 isn't running")

    start_helper(20, "cc")
    expect run_command("pages store.so") == failure(1, "/proc/20/pagemap ended early")

    write_file("/exit", "")
    expect run_command("pages store.so -p 20")
      == failure(1, "process 20 ended or moved the library while it was being measured")
  })
}

test "notes what it left out" with scenarios {
  with_machine(() => {
    start_helper(20, "cfsc.f")
    start_helper(30, "cccccc")
    scenarios.main_host().edit_disk(disk => disk.denied = ["/proc/30/maps"])
    write_file("/proc/40/maps", loaded_maps(0, "00:00 999 /here/store.so (deleted)"))
    run = run_command("pages store.so")
    expect run.stdout.starts_with("Measured 1 process: 3 private copies")
    expect run.stderr.lines().map(line => "{line.trim_prefix("spoilers: note: ")}") == [
      "left out process 40, which has loaded an older copy of the library, which has since been replaced",
      "left out 1 process that this user may not inspect",
      "a copy that forked processes still share is counted once",
      "didn't count 1 mapping of a .bss page that was only read, or is shared since a fork",
    ]
  })
}

// A copy from before a fork stays one copy when it goes to swap, but shows there in each relative.
test "a family's copy is still counted once when it's in swap" with scenarios {
  with_machine(() => {
    for pid in 20..30 { start_in_family(1, pid, "wssw.w") }
    run = run_command("pages store.so")
    expect run.stdout.starts_with("Measured 10 processes: 3 private copies of 3 pages")
    expect run.stderr
      == "spoilers: note: a copy in swap isn't counted if it may be the same one as a relative's\n"
    expect run_command("pages store.so -p 20").stderr == ""
  })
}

test "text relocations of either form add a note, and change nothing else" with scenarios {
  with_machine(() => {
    write_file("hints", "changes frames\nchanges net.c:*\n")
    command = "{each("pages", "plan")} store.so --hints hints"
    start_helper(20, "ccsc.c")
    plain = run_command(command)
    expect plain.exit_code == 0 and plain.stderr == ""

    // The code's segment has the words from 0 to 0x4f8.
    word = each(0, 0x400, 0x4f8)
    unpacked = Sample { ..store, relocations: store.relocations + [word] }
    write_file("store.so", each(unpacked, Sample { ..store, packed_relocations: [word] }).bytes())
    start_helper(20, "ccsc.c")
    note = "the library has text relocations, and the copies that they cause aren't counted"
    expect run_command(command) == CommandResult { ..plain, stderr: "spoilers: note: {note}\n" }
  })
}

// The kernel can let a user read the maps of a sandboxed helper, while root owns its pagemap.
test "a process whose flags are denied is left out, and the others are still measured"
    with scenarios {
  with_machine(() => {
    start_helper(20, "ccsc..")
    start_helper(30, "cccccc")
    scenarios.main_host().edit_disk(disk => disk.denied = ["/proc/30/pagemap"])
    run = run_command("pages store.so")
    expect run.stderr == "spoilers: note: left out 1 process that this user may not inspect\n"
    expect run.stdout.starts_with("Measured 1 process: 3 private copies")
  })
}

test "whichever of a chosen process's files is denied, that's the reason given" with scenarios {
  with_machine(() => {
    write_status(30, 30)
    write_file("/proc/30/maps", "")
    write_memory("/proc/30/task/31", 30, "cccccc")
    name = each("status", "maps", "task", "task/31/maps", "task/31/pagemap", "task/31/status")
    scenarios.main_host().edit_disk(disk => disk.denied = ["/proc/30/{name}"])
    expect run_command("pages store.so -p 30")
      == failure(1, "process 30 may not be inspected by this user")
  })
}

test "refuses a library, a hint or an option that's wrong" with scenarios {
  with_machine(() => {
    write_file("notes", "hello")
    expect run_command("pages notes") == failure(2, "notes: it isn't an ELF file")
    expect run_command("pages nothing") == failure(2, "nothing: no such file or folder")
    expect run_command("pages store.so --hints notes") == failure(
      2,
      "notes:1: expected `changes NAME`, `constant NAME` or `align NAME BYTES`, which may end with `only`",
    )
    write_file("hints", "changes frames\nalign frames {each("3 only", "4 exactly")}\n")
    refused = run_command("plan store.so --hints hints")
    expect refused.exit_code == 2 and refused.stderr.starts_with("spoilers: hints:2: ")
    expect run_command("pages store.so -p 0").exit_code == 2
  })
}

data Thread { has_ended: Bool, is_chosen: Bool }
type Threads = List<Thread> where 1 <= it.size <= 4
type Processes = List<Threads> where it.size <= 3

test "a process counts once if any of its threads is alive, whichever of them are chosen" (
  processes: Processes,
) with scenarios {
  with_machine(() => {
    var options = ""
    for at, threads in processes {
      pid = 20 + 10 * at
      is_alive = threads.any(thread => not thread.has_ended)
      for number, thread in threads {
        id = pid + number
        folder = "/proc/{pid}/task/{id}"
        if thread.has_ended {
          write_file("{folder}/maps", "")
        } else {
          write_memory(folder, pid, "ccsc..")
        }

        // A thread's own folder isn't listed in a real /proc, so this has no maps to be found.
        write_status(id, pid)
        if thread.is_chosen and is_alive { options.add(" -p {id}") }
      }

      if threads[0].has_ended {
        write_file("/proc/{pid}/maps", "")
      } else {
        start_helper(pid, "ccsc..")
      }
    }

    count = processes.count(threads => {
      threads.any(thread => not thread.has_ended)
        and (options.is_empty() or threads.any(thread => thread.is_chosen))
    })

    run = run_command("pages store.so{options}")
    expect run.exit_code == Int(count == 0)
    expect count == 0
      or run.stdout.starts_with("Measured {count.with_noun("process", "processes")}: {3 * count} ")
  })
}

type Length = Int where 1 <= it <= 6000
type Power = Int where 0 <= it <= 13
type Order = first | last  // where a `constant` line comes, if there's a `changes` line too
data HintedVariable { gap: u8, size: Length, is_hinted: Bool, constant: Order?, stated: Power? }
type HintedVariables = List<HintedVariable> where it.size <= 20

fn HintedVariable.clue(self) -> Str {
  if @is_hinted and @constant != :last { return "changes" }
  if @constant is none { "" } else { "constant" }
}

table State | letter: Str {
  copied    | "c"
  shared    | "s"
  forked    | "f"
  swapped   | "w"
  untouched | "."
}

// Each has the states of pages 1 to 6.
type Family = Int where 0 <= it <= 2
data Helper { family: Family, states: [State; 6] }
type Helpers = List<Helper> where 1 <= it.size <= 4

fn start_all(helpers: [Helper]) {
  for at, helper in helpers {
    start_in_family(helper.family, 20 + at, helper.states.map(state => state.letter).join(""))
  }
}

// Writes a library that has as many of these variables as fit, and its hints. Returns those.
fn write_drawn(drawn: [HintedVariable]) -> List<(Text, Int, Int)> {
  variables = laid_out(drawn.map(each => Slot { gap: each.gap, size: each.size }))
  var hint_text = ""
  for at, each in drawn[..variables.size] {
    if each.constant == :first { hint_text.add("constant v{at}\n") }
    if each.is_hinted { hint_text.add("changes v{at}\n") }
    if each.constant == :last { hint_text.add("constant v{at}\n") }
    if each.stated is some(power) { hint_text.add("align v{at} {1 << power}\n") }
  }

  write_file("store.so", Sample { variables }.bytes())
  write_file("hints", hint_text)
  variables
}

// Pages 5 and 6 aren't from the file, so there a forked copy can't be told from the page of zeros.
fn model_copies(helpers: [Helper], page: Int) -> Int {
  [0, 1, 2].sum(family => {
    states = helpers.filter(each => each.family == family).map(each => each.states[page - 1])
    in_ram = states.count(state => state == :copied) + Int(page <= 4 and states.has(:forked))
    max(in_ram, Int(states.has(:swapped)))
  })
}

fn single_spaced(line: Str) -> Text { line.words().list().join(" ") }

test "each copied page is printed with its copies, and with just the variables that touch it" (
  drawn: HintedVariables,
  helpers: Helpers,
) with scenarios {
  with_machine(() => {
    variables = write_drawn(drawn)
    start_all(helpers)

    var expected = List<Text>()
    for page in [1, 2, 3, 4, 5, 6].sorted_by(page => -model_copies(helpers, page)) {
      copies = model_copies(helpers, page)
      if copies == 0 { continue }

      expected.push("Page 0x{page}000: {copies.with_noun("copy", "copies")}, {4 * copies} KiB")
      for at, (name, start, size) in variables {
        there = min(start + size, (page + 1) * 4096) - max(start, page * 4096)
        if there <= 0 { continue }

        bytes = if there == size { "{size}" } else { "{there} of {size}" }
        section = if start < 0x4800 { ".data" } else { ".bss" }
        expected.push(single_spaced("0x{start.hex(1)} {bytes} {section} {drawn[at].clue()} {name}"))
      }
    }

    output = run_command("pages store.so --hints hints").stdout
    printed = output.lines().map(line => single_spaced(line)).filter(line => {
      line.starts_with("Page") or line.starts_with("0x") and not line.ends_with("(unnamed)")
    })

    expect printed == expected
    expect expected.is_empty() or output.contains("each variable below is only a suspect")
    total = [1, 2, 3, 4, 5, 6].sum(page => model_copies(helpers, page))
    expect output.contains(": {total} private cop") and output.contains("costing {4 * total} KiB.")
  })
}

fn number(word: Str) -> Int {
  digits = word.trim_prefix("0x")
  digits.parse_digits(if digits == word { 10 } else { 16 }) else panic("it's a number")
}

// Returns the copies that a plan expects to leave, if it has a layout.
fn estimate_for(options: Str) -> Int? {
  (_, rest) = run_command("plan store.so --hints hints{options}").stdout.cut_text("leave about ")
  (try rest).cut(' ').0.to_int()
}

test "the estimate for several families is the sum of their own" (helpers: Helpers) with scenarios {
  with_machine(() => {
    // Each helper has written to pages 2 and 4, so each family has something to save.
    write_file("hints", "changes frames\nchanges session\nchanges net.c:*\n")
    start_all(helpers.map(helper => {
      var written = copy helper
      written.states[1] = if helper.states[1] == :copied { :copied } else { :forked }
      written.states[3] = written.states[1]
      written.states[4] = :untouched
      written
    }))

    var options = Map<Family, Text>()
    for at, helper in helpers {
      options.get_or_insert(helper.family, "").add(" -p {20 + at}")
    }

    apart = options.values().sum(chosen => estimate_for(chosen) else panic("there's a layout"))
    expect estimate_for("") == apart
  })
}

// Has a helper lock one page, by the library's numbers. Its data is on pages 1 to 6.
fn lock_page(family: Int, pid: Int, page: Int) {
  write_file("/proc/{pid}/status", "Tgid:\t{pid}\nVmLck:\t       4 kB\n")
  smaps = List.filled_by(9, at => {
    start = (family + at) * 4096
    source = if at <= 4 { "{max(at - 1, 0)}000 {store_file()}" } else { "0 00:00 0 " }
    "{start.hex(1)}-{(start + 4096).hex(1)} rw-p {source}\nSize: 4 kB\n"
      + "VmFlags: rd wr {if at == page { "lo " } else { "" }}ac \n"
  })

  write_file("/proc/{pid}/smaps", smaps.join(""))
}

fn locked_note(processes: Str) -> Text {
  "spoilers: note: {processes} locked some of the library's data, and locked pages are copied "
    + "whether or not they're written, so the savings may fall short\n"
}

test "a process that has locked any page of the data saves nothing, and its copies still count"
    with scenarios {
  with_machine(() => {
    write_file("hints", "changes frames\nchanges session\nchanges net.c:*\n")
    start_helper(20, "cccccc")
    start_helper(30, "ccsc.c")
    plain = run_command("pages store.so")
    unlocked = estimate_for("")
    page = each(0..9)
    lock_page(20, 20, page)
    if page is not 1..=6 {
      expect run_command("pages store.so") == plain and estimate_for("") == unlocked
      return
    }

    expect run_command("pages store.so")
      == CommandResult { ..plain, stderr: locked_note("1 process has") }
    expect estimate_for(" -p 30") == 2 and estimate_for("") == 6 + 2

    lock_page(30, 30, 2)
    run = run_command("plan store.so --hints hints")
    expect run.stderr == locked_note("2 processes have") and run.exit_code == 0
    expect run.stdout.contains("no layout is proposed")
  })
}

test "a family saves none of the copies that a locked relative shares" with scenarios {
  with_machine(() => {
    write_file("hints", "changes frames\nchanges session\nchanges net.c:*\n")
    (states, estimate) = each(("ffff..", 4 + 2), ("fcccc.", 4 + 1 + 1 + 2))
    start_in_family(1, 20, states)
    lock_page(1, 20, 2)
    start_in_family(1, 21, "ffff..")
    start_in_family(1, 22, "ffff..")
    start_helper(30, "ccsc.c")
    expect estimate_for("") == estimate
  })
}

test "a process that has locked one of its two loads saves nothing in either" with scenarios {
  with_machine(() => {
    write_file("hints", "changes frames\nchanges net.c:*\n")
    write_status(20, 20)
    write_file("/proc/20/maps", store_maps(0) + store_maps(9 * 4096))
    write_file("/proc/20/pagemap", entries("sccsc.c...ccsc.c"))
    expect estimate_for("") == 4
    lock_page(each(0, 9), 20, 2)
    expect estimate_for("") is none
    expect run_command("pages store.so").stderr == locked_note("1 process has")
  })
}

test "a printed layout has each variable once, with its size and alignments, and none overlap" (
  drawn: HintedVariables,
) with scenarios {
  with_machine(() => {
    // A counter on each of pages 2, 3 and 4 makes sure that there's something to save.
    counter = HintedVariable { gap: 0, size: 32, is_hinted: true, constant: none, stated: none }
    spacer = HintedVariable { ..counter, size: 4064, is_hinted: false }
    shelves: List<HintedVariable> = [counter, spacer, counter, spacer, counter]
    all = shelves + drawn
    variables = write_drawn(all)
    start_helper(20, "sccc..")
    output = run_command("plan store.so --hints hints").stdout
    if output.contains("no layout is proposed") { return }

    var end = 0, found = List<(Text, Int, Int)>()
    for line in output.lines().filter(line => line.starts_with("  0x")) {
      words = line.words().list()
      (place, start, size) = (number(words[0]), number(words[1]), number(words[2]))
      expect place >= end and place % number(words[3]) == 0
      end = place + size
      at = variables.find_where(((name, _, _)) => line.ends_with(" {name}")) else continue
      found.push((variables[at].0, start, size))
      expect number(words[3]) == max(start.gcd(32), 1 << (all[at].stated else 0))
    }

    expect found.sorted() == variables.sorted()
  })
}

// Writes the library, with bytes other than 0 in its data, and past that, where .bss would be.
fn write_library(sample: Sample) {
  var bytes = sample.bytes()
  while bytes.size < 0x6000 { bytes.push(u8(1 + bytes.size % 251)) }
  write_file("store.so", bytes)
}

// Returns the memory of a load, up to the end of page 6, in which just these bytes have changed.
fn memory_with(changed: [Int]) -> List<u8> {
  file = scenarios.read_file_bytes("store.so") else panic("the library has been written")
  var memory = List.filled(0x1000, u8(0)) + file[..0x3800] + List.filled(0x2800, u8(0))
  for address in Set.of(changed) { memory[address] ^= 0x80 }
  memory
}

fn start_changed(family: Int, pid: Int, states: Str, changed: [Int]) {
  start_in_family(family, pid, states)
  write_file("/proc/{pid}/mem", List.filled(family * 4096, u8(0xee)) + memory_with(changed))
}

const unseen_note = "spoilers: note: a write that leaves the bytes as they were isn't seen\n"

test "--compare counts the processes in which each row differs" with scenarios {
  with_machine(() => {
    write_library(store)
    start_changed(1, 20, "ccc...", [0x1f00, 0x2000, 0x2fff])
    start_changed(2, 30, "ccs...", [0x1f07, 0x2003])
    expected = """
      Measured 2 processes: 5 private copies of 3 pages, costing 20 KiB.
      One write copies a whole page, so each variable below is only a suspect.

      Page 0x1000: 2 copies, 8 KiB
        ADDRESS  BYTES  SECTION       CLUE       DIFFERS  SUSPECT
        0x1f00     256  .data.rel.ro  relocated           handlers

      Page 0x2000: 2 copies, 8 KiB
        No hint or relocation explains this page.
        ADDRESS    BYTES  SECTION  CLUE  DIFFERS  SUSPECT
        0x2000         4  .data                2  frames
        0x2004      4084  .data                   palette
        0x2ff8   8 of 16  .data                1  session

      Page 0x3000: 1 copy, 4 KiB
        No hint or relocation explains this page.
        ADDRESS         BYTES  SECTION  CLUE  DIFFERS  SUSPECT
        0x2ff8        8 of 16  .data                   session
        0x3008   4088 of 6136  .data                   prices

      """
    expect run_command("pages store.so --compare")
      == CommandResult { stdout: expected, stderr: unseen_note }
  })
}

test "pages in swap aren't read, and a note counts them" with scenarios {
  with_machine(() => {
    write_library(store)
    start_changed(1, 20, "cw...w", [0x2000])
    start_changed(2, 30, "cw....", [0x2000])
    run = run_command("pages store.so --compare")
    expect run.stderr == "spoilers: note: didn't compare 3 pages in swap\n{unseen_note}"
    expect run.stdout.contains("0x2000         4  .data                   frames")
  })
}

test "a process that refuses its memory or ends midway is left out, with all that it had shown"
    with scenarios {
  with_machine(() => {
    write_library(store)
    start_changed(1, 20, "cc.c..", [0x2000])
    start_changed(2, 30, "cc.c..", [0x2000, 0x2004])
    plain = run_command("pages store.so")
    alone = run_command("pages store.so --compare -p 20")
    words = each("Permission denied", "Operation not permitted", "Input/output error", "")
    if words == "Permission denied" {
      scenarios.main_host().edit_disk(disk => disk.denied = ["/proc/30/mem"])
    } else {
      write_file("/proc/30/mem.error", words)
    }

    // Nothing asks for its memory without --compare.
    expect run_command("pages store.so") == plain

    ended = "ended or moved the library while it was being measured"
    if each(false, true) {
      reason = if words.is_empty() { ended } else { "may not be inspected by this user" }
      expect run_command("pages store.so --compare -p 20 -p 30")
        == failure(1, "process 30 {reason}")
      return
    }

    left_out = if words.is_empty() {
      "process 30, which {ended}"
    } else {
      "1 process that this user may not inspect"
    }

    expect run_command("pages store.so --compare")
      == CommandResult { ..alone, stderr: "spoilers: note: left out {left_out}\n{unseen_note}" }
  })
}

// What a helper may have in place of a page of the library's.
table Occupant   | line: Str? {
  kept           | none
  private_memory | "rw-p 0 00:00 0"
  shared_memory  | "rw-s 0 00:01 9 /dev/zero (deleted)"
  other_file     | "rw-p 0 fe:01 9 /here/other"
}

// Pages 1 to 4 are from the file, so there even private memory can be told from the library's.
fn Occupant.is_foreign(self, page: Int) -> Bool {
  self != :kept and (self != :private_memory or page <= 4)
}

const too_little = "may have loaded the library, but too little of it is left to tell where"

const overlaid_note =
  "spoilers: note: 1 process has other memory in place of some of the library's "
    + "data. That's neither counted nor compared, so an estimate may be off\n"

// Takes the occupants of pages 1 to 6. The helper has loaded the library at page 1.
fn write_overlaid_maps(pid: Int, occupants: [Occupant; 6]) {
  file = store_file()
  lines = List.filled_by(6, at => {
    own = if at < 4 { "rw-p {at}000 {file}" } else { "rw-p 0 00:00 0" }
    "{at + 2}000-{at + 3}000 {occupants[at].line else own}\n"
  })

  write_file("/proc/{pid}/maps", "1000-2000 r-xp 0 {file}\n{lines.join("")}")
}

test "pages of other memory are neither counted nor compared, and all the rest are as they were" (
  occupants: [Occupant; 6],
  states: [State; 6],
) with scenarios {
  with_machine(() => {
    write_library(store)
    changed = [0x1f08, 0x2000, 0x3100, 0x4800, 0x5000, 0x6000]
    command = each("pages store.so", "pages store.so --compare", "hints store.so") + " -p 20"
    foreign = List.filled_by(6, at => occupants[at].is_foreign(at + 1))
    own_states = List.filled_by(6, at => if foreign[at] { "." } else { "{states[at].letter}" })
    start_changed(1, 20, own_states.join(""), changed)
    var expected = run_command(command)
    if foreign[..4].all(is_foreign => is_foreign) {
      expected = failure(1, "process 20 {too_little}")
    } else if foreign.has(true) {
      expected.stderr = overlaid_note + expected.stderr
    }

    start_changed(1, 20, states.map(state => state.letter).join(""), changed)
    write_overlaid_maps(20, occupants)
    expect run_command(command) == expected
  })
}

test "notes a process that has too little left, and locked memory that isn't the library's is no lock"
    with scenarios {
  with_machine(() => {
    start_in_family(1, 20, "cccccc")
    write_overlaid_maps(20, [:kept, :kept, :kept, :kept, :shared_memory, :kept])
    write_file("/proc/20/status", "VmLck:\t       4 kB\n")
    write_file("/proc/20/smaps", "6000-7000 rw-s 0 00:01 9 /dev/zero (deleted)\nVmFlags: lo\n")
    start_in_family(1, 30, "cccccc")
    write_overlaid_maps(30, [:private_memory; 6])
    run = run_command("pages store.so")
    expect run.stdout.starts_with("Measured 1 process: 5 private copies")
    expect run.stderr == "spoilers: note: left out process 30, which {too_little}\n{overlaid_note}"
  })
}

test "drafts hints by address, and then comments on the pages that are still a mystery"
    with scenarios {
  with_machine(() => {
    variables: List<(Text, Int, Int)> = [
      ("state", 0x2000, 4),
      ("also_state", 0x2000, 4),
      ("net.c:state", 0x2004, 4),
      ("prices", 0x2010, 0x27f0),
      ("my shop.c:hits", 0x4800, 4),
      ("cache", 0x4804, 0x27fc),
    ]

    write_library(Sample { variables, relocations: [0x1f00, 0x2008] })
    start_changed(1, 20, "cccc.c", [0x1f00, 0x4800, 0x200c])
    start_changed(2, 30, "cfsfc.", [0x1f00, 0x4800, 0x2000, 0x1f08])
    start_changed(2, 31, "cfsf.c", [0x1f00, 0x4800, 0x2000])
    lines: List<Text> = [
      "# unnamed bytes at 0x1f00 differ in 1 of 3 processes",
      "changes state  # differs in 2 of 3 processes; also names 1 more",
      "changes my?shop.c:hits  # differs in 3 of 3 processes",
      "# page 0x3000 was copied, but no difference was seen",
      "# page 0x5000 was copied, but no difference was seen",
      "# page 0x6000 was copied, but no difference was seen",
    ]

    run = run_command("hints store.so")
    expect run.stdout == lines.join("\n") + "\n" and run.exit_code == 0
    expect run.stderr == run_command("pages store.so").stderr + unseen_note

    write_file("hints", "changes also_state\nchanges cache\nalign hits 4\n")
    expect run_command("hints store.so --hints hints").stdout
      == "{lines[0]}\n{lines[2]}\n{lines[3]}\n"

    write_file("hints", "changes *\n")
    expect run_command("hints store.so --hints hints -p 20")
      == CommandResult { stderr: unseen_note }
  })
}

test "a process that has loaded the library twice differs once" with scenarios {
  with_machine(() => {
    write_library(store)
    write_status(20, 20)
    write_file("/proc/20/maps", store_maps(0) + store_maps(9 * 4096))
    write_file("/proc/20/pagemap", entries("scc.......cc.f.."))
    gap = List.filled(0x2000, u8(0))
    write_file("/proc/20/mem", memory_with([0x2000]) + gap + memory_with([0x2000, 0x4800]))
    expect run_command("hints store.so").stdout.lines() == [
      "changes frames  # differs in 1 of 1 process",
      "changes net.c:retries  # differs in 1 of 1 process",
    ]
  })
}

test "every command refuses a `constant` line that's wrong, and gives its number" with scenarios {
  with_machine(() => {
    write_library(store)
    start_changed(1, 20, "ccsc..", [])
    (line, message) = each(
      ("constant", "expected `constant NAME`"),
      ("constant prices 64", "expected `constant NAME`"),
      (
        "const x",
        "expected `changes NAME`, `constant NAME` or `align NAME BYTES`, which may end with `only`",
      ),
      ("constant no_such_thing", "no writable variable has that name"),
    )

    write_file("hints", "changes frames\n{line}\n")
    expect run_command("{each("pages", "hints", "plan")} store.so --hints hints")
      == failure(2, "hints:2: {message}")
  })
}

test "`hints` has the errors of `pages`" with scenarios {
  with_machine(() => {
    write_file("wrong", "changes nothing\n")
    arguments =
      each("nothing", "wrong", "store.so --hints wrong", "store.so -p 99", "store.so -p 0")
    run = run_command("hints {arguments}")
    expect run.exit_code != 0 and run == run_command("pages {arguments}")
  })
}

// A place is at or near an edge of a variable or a page, where a slip would show.
data Place { edge: u8, offset: Offset }
type Offset = Int where -9 <= it <= 9
type Places = List<Place> where it.size <= 12
data Writer { helper: Helper, writes: Places }
type Writers = List<Writer> where 1 <= it.size <= 3

fn addresses_of(places: [Place], variables: [(Text, Int, Int)]) -> List<Int> {
  edges = List.filled_by(5, page => 0x2000 + page * 4096)
    + [0x4800]
    + variables.flat_map(((_, start, size)) => [start, start + size])
  places.map(place => edges[Int(place.edge) % edges.size] + place.offset).filter(at => at < 0x7000)
}

// Writes a drawn library and starts its helpers. Returns its variables, and for each helper the
// bytes that it changed, that are on a page that may be read, and that the loader doesn't write.
fn start_writers(
  drawn: [HintedVariable],
  relocated: [Place],
  writers: [Writer],
) -> (List<(Text, Int, Int)>, List<List<Int>>) {
  variables = write_drawn(drawn)
  relocations = addresses_of(relocated, variables).filter(at => at + 8 <= 0x4800)
  write_library(Sample { variables, relocations })
  var seen = List<List<Int>>()
  for at, writer in writers {
    states = writer.helper.states
    writes = addresses_of(writer.writes, variables)
    by_loader = relocations.flat_map(word => List.filled_by(8, byte => word + byte))
    letters = states.map(state => state.letter).join("")
    start_changed(writer.helper.family, 20 + at, letters, writes + by_loader)
    seen.push(writes.filter(byte => {
      states[byte / 4096 - 1] is :copied | :forked and not by_loader.has(byte)
    }))
  }

  (variables, seen)
}

fn model_differs(seen: [List<Int>], start: Int, end: Int) -> Int {
  seen.count(bytes => bytes.any(byte => start <= byte < end))
}

test "a variable is drafted, and has a DIFFERS, just if a byte of its own was seen to change" (
  drawn: HintedVariables,
  relocated: Places,
  writers: Writers,
) with scenarios {
  with_machine(() => {
    (variables, seen) = start_writers(drawn, relocated, writers)
    var expected = List<Text>()
    for at, (name, start, size) in variables {
      count = model_differs(seen, start, start + size)
      if count == 0 or drawn[at].clue() == "changes" { continue }
      processes = writers.size.with_noun("process", "processes")
      expected.push("changes {name}  # differs in {count} of {processes}")
    }

    drafted = run_command("hints store.so --hints hints")
    expect drafted.exit_code == 0
    expect drafted.stdout.lines().filter(line => not line.starts_with("# ")).join("\n")
      == expected.join("\n")

    // Without its DIFFERS, each line is as it was.
    plain = run_command("pages store.so --hints hints").stdout.lines()
    compared = run_command("pages store.so --hints hints --compare").stdout.lines()
    expect compared.size == plain.size
    var page = 0, column = 0
    for at, line in compared {
      if line.starts_with("Page") { page = number(line[5..11]) }
      if line.find_bytes("DIFFERS") is some(found) {
        column = found
      } else if not line.starts_with("  0x") {
        expect line == plain[at]
        continue
      }

      expect line[..column] + line[column + 9..] == plain[at]
      (_, start, size) = variables.first_where(each => line.ends_with(" {each.0}")) else continue
      count = model_differs(seen, max(start, page), min(start + size, page + 4096))
      expect line[column..column + 7].trim() == if count == 0 { "" } else { "{count}" }
    }
  })
}

test "`plan --compare` prints just what it would with a hint for each variable that differs" (
  drawn: HintedVariables,
  relocated: Places,
  writers: Writers,
) with scenarios {
  with_machine(() => {
    (variables, seen) = start_writers(drawn, relocated, writers)
    differing = variables.filter(((_, start, size)) => model_differs(seen, start, start + size) > 0)
    lines = differing.map(((name, _, _)) => "changes {name}\n").join("")
    given = scenarios.read_file("hints") else panic("the hints have been written")
    write_file("differing", lines)
    write_file("both", given + lines)
    write_file("added", given + run_command("hints store.so --hints hints").stdout)

    expect run_command("plan store.so --compare").stdout
      == run_command("plan store.so --hints differing").stdout
    expected = run_command("plan store.so --hints both")
    expect expected.exit_code == 0
    expect run_command("plan store.so --compare --hints hints").stdout == expected.stdout
    expect run_command("plan store.so --hints added") == expected
  })
}

fn missed_note(listed: Str) -> Text {
  "spoilers: note: these variables differ, but the hints don't say that they change: {listed}\n"
}

test "`plan --compare` names the first five variables that given hints missed" with scenarios {
  with_machine(() => {
    write_library(store)
    start_changed(1, 20, "ccsccc", [0x1f08, 0x2000, 0x2004, 0x2ff8, 0x4800, 0x5000, 0x6000, 0x6004])
    (hint_text, note) = each(
      ("", missed_note("handlers; frames; palette; session; net.c:retries; and 3 more")),
      ("changes net.c:*\nchanges spare", missed_note("handlers; frames; palette; session; cache")),
      ("changes *", ""),
    )

    write_file("hints", hint_text)
    expect run_command("plan store.so --compare --hints hints").stderr == unseen_note + note
    expect run_command("plan store.so --compare").stderr == unseen_note
    expect run_command("plan store.so") == failure(2, "--hints is needed (see --help)")
  })
}

test "a constant that differs was missed, and one that doesn't is still a constant" with scenarios {
  with_machine(() => {
    write_library(store)
    start_changed(1, 20, "cccc..", [0x2000])
    hint_text = "changes frames\nconstant frames\nconstant prices\n"
    write_file("hints", hint_text)
    drafted = run_command("hints store.so --hints hints").stdout
    unseen = "# page 0x3000 was copied, but no difference was seen\n"
    expect drafted == "changes frames  # differs in 1 of 1 process\n{unseen}"

    compared = run_command("plan store.so --compare --hints hints")
    expect compared.stderr == unseen_note + missed_note("frames")
    expect written_in(compared.stdout) == ["frames", "session"]

    write_file("hints", hint_text + drafted)
    expect run_command("hints store.so --hints hints").stdout == unseen
    expect run_command("plan store.so --hints hints") == CommandResult { stdout: compared.stdout }
  })
}

test "`plan --compare` doesn't take a namesake, or bytes with no name, as hinted" with scenarios {
  with_machine(() => {
    variables: List<(Text, Int, Int)> = [
      ("state", 0x2000, 4),
      ("net.c:state", 0x2004, 0xffc),
      ("prices", 0x3004, 0x17fc),
    ]
    write_library(Sample { variables: variables + [("cache", 0x4800, 0x2800)], is_stripped: true })
    start_changed(1, 20, "sccc..", [0x2000, 0x3000])
    output = run_command("plan store.so --compare").stdout
    expect output.contains("No hint or relocation explains 1 page")

    start_changed(1, 20, "scsc..", [0x2000])
    expect run_command("plan store.so --compare").stdout.contains("quiet    net.c:state")
  })
}
