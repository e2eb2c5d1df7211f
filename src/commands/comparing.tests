// Comparing memory with the library's file: `hints`, and `--compare`.
import server/scenarios { CommandResult, run_command, write_file }
import ../samples { Sample, entries }
import ./drawn_store { Helper, HintedVariable, HintedVariables, write_drawn }
import ./machine {
  memory_with, start_changed, store, store_maps, with_machine, write_library, write_status,
}
import ./output { failure, number, unseen_note, written_in }

test "--compare counts the processes in which each row differs" with scenarios {
  with_machine(() => {
    write_library(store)
    start_changed(1, 20, "ccc...", [0x1f00, 0x2000, 0x2fff])
    start_changed(2, 30, "ccs...", [0x1f07, 0x2003])
    expected = """
      Measured 2 processes: 5 private copies of 3 pages, costing 20 KiB.
      One write copies a whole page, so each variable below is only a suspect.

      Page 0x1000: 2 copies, 8 KiB
        ADDRESS  BYTES  SECTION       CLUE       DIFFERS  SUSPECT
        0x1f00     256  .data.rel.ro  relocated           handlers

      Page 0x2000: 2 copies, 8 KiB
        No hint or relocation explains this page.
        ADDRESS    BYTES  SECTION  CLUE  DIFFERS  SUSPECT
        0x2000         4  .data                2  frames
        0x2004      4084  .data                   palette
        0x2ff8   8 of 16  .data                1  session

      Page 0x3000: 1 copy, 4 KiB
        No hint or relocation explains this page.
        ADDRESS         BYTES  SECTION  CLUE  DIFFERS  SUSPECT
        0x2ff8        8 of 16  .data                   session
        0x3008   4088 of 6136  .data                   prices

      """
    expect run_command("pages store.so --compare")
      == CommandResult { stdout: expected, stderr: unseen_note }
  })
}

test "pages in swap aren't read, and a note counts them" with scenarios {
  with_machine(() => {
    write_library(store)
    start_changed(1, 20, "cw...w", [0x2000])
    start_changed(2, 30, "cw....", [0x2000])
    run = run_command("pages store.so --compare")
    expect run.stderr == "spoilers: note: didn't compare 3 pages in swap\n{unseen_note}"
    expect run.stdout.contains("0x2000         4  .data                   frames")
  })
}

test "a process that refuses its memory or ends midway is left out, with all that it had shown"
    with scenarios {
  with_machine(() => {
    write_library(store)
    start_changed(1, 20, "cc.c..", [0x2000])
    start_changed(2, 30, "cc.c..", [0x2000, 0x2004])
    plain = run_command("pages store.so")
    alone = run_command("pages store.so --compare -p 20")
    words = each("Permission denied", "Operation not permitted", "Input/output error", "")
    if words == "Permission denied" {
      scenarios.main_host().edit_disk(disk => disk.denied = ["/proc/30/mem"])
    } else {
      write_file("/proc/30/mem.error", words)
    }

    // Nothing asks for its memory without --compare.
    expect run_command("pages store.so") == plain

    ended = "ended or moved the library while it was being measured"
    if each(false, true) {
      reason = if words.is_empty() { ended } else { "may not be inspected by this user" }
      expect run_command("pages store.so --compare -p 20 -p 30")
        == failure(1, "process 30 {reason}")
      return
    }

    left_out = if words.is_empty() {
      "process 30, which {ended}"
    } else {
      "1 process that this user may not inspect"
    }

    expect run_command("pages store.so --compare")
      == CommandResult { ..alone, stderr: "spoilers: note: left out {left_out}\n{unseen_note}" }
  })
}

test "drafts hints by address, and then comments on the pages that are still a mystery"
    with scenarios {
  with_machine(() => {
    variables: List<(Text, Int, Int)> = [
      ("state", 0x2000, 4),
      ("also_state", 0x2000, 4),
      ("net.c:state", 0x2004, 4),
      ("prices", 0x2010, 0x27f0),
      ("my shop.c:hits", 0x4800, 4),
      ("cache", 0x4804, 0x27fc),
    ]

    write_library(Sample { variables, relocations: [0x1f00, 0x2008] })
    start_changed(1, 20, "cccc.c", [0x1f00, 0x4800, 0x200c])
    start_changed(2, 30, "cfsfc.", [0x1f00, 0x4800, 0x2000, 0x1f08])
    start_changed(2, 31, "cfsf.c", [0x1f00, 0x4800, 0x2000])
    lines: List<Text> = [
      "# unnamed bytes at 0x1f00 differ in 1 of 3 processes",
      "changes state  # differs in 2 of 3 processes; also names 1 more",
      "changes my?shop.c:hits  # differs in 3 of 3 processes",
      "# page 0x3000 was copied, but no difference was seen",
      "# page 0x5000 was copied, but no difference was seen",
      "# page 0x6000 was copied, but no difference was seen",
    ]

    run = run_command("hints store.so")
    expect run.stdout == lines.join("\n") + "\n" and run.exit_code == 0
    expect run.stderr == run_command("pages store.so").stderr + unseen_note

    write_file("hints", "changes also_state\nchanges cache\nalign hits 4\n")
    expect run_command("hints store.so --hints hints").stdout
      == "{lines[0]}\n{lines[2]}\n{lines[3]}\n"

    write_file("hints", "changes *\n")
    expect run_command("hints store.so --hints hints -p 20")
      == CommandResult { stderr: unseen_note }
  })
}

test "a process that has loaded the library twice differs once" with scenarios {
  with_machine(() => {
    write_library(store)
    write_status(20, 20)
    write_file("/proc/20/maps", store_maps(0) + store_maps(9 * 4096))
    write_file("/proc/20/pagemap", entries("scc.......cc.f.."))
    gap = List.filled(0x2000, u8(0))
    write_file("/proc/20/mem", memory_with([0x2000]) + gap + memory_with([0x2000, 0x4800]))
    expect run_command("hints store.so").stdout.lines() == [
      "changes frames  # differs in 1 of 1 process",
      "changes net.c:retries  # differs in 1 of 1 process",
    ]
  })
}

// A spot is at or near an edge of a variable or a page, where a slip would show.
data Spot { edge: u8, offset: Offset }
type Offset = Int where -9 <= it <= 9
type Spots = List<Spot> where it.size <= 12
data Writer { helper: Helper, writes: Spots }
type Writers = List<Writer> where 1 <= it.size <= 3

fn addresses_of(spots: [Spot], variables: [(Text, Int, Int)]) -> List<Int> {
  edges = List.filled_by(5, page => 0x2000 + page * 4096)
    + [0x4800]
    + variables.flat_map(((_, start, size)) => [start, start + size])
  spots.map(spot => edges[Int(spot.edge) % edges.size] + spot.offset).filter(at => at < 0x7000)
}

// Writes a drawn library and starts its helpers. Returns its variables, and for each helper the
// bytes that it changed, that are on a page that may be read, and that the loader doesn't write.
fn start_writers(
  drawn: [HintedVariable],
  relocated: [Spot],
  writers: [Writer],
) -> (List<(Text, Int, Int)>, List<List<Int>>) {
  variables = write_drawn(drawn)
  relocations = addresses_of(relocated, variables).filter(at => at + 8 <= 0x4800)
  write_library(Sample { variables, relocations })
  var seen = List<List<Int>>()
  for at, writer in writers {
    states = writer.helper.states
    writes = addresses_of(writer.writes, variables)
    by_loader = relocations.flat_map(word => List.filled_by(8, byte => word + byte))
    letters = states.map(state => state.letter).join("")
    start_changed(writer.helper.family, 20 + at, letters, writes + by_loader)
    seen.push(writes.filter(byte => {
      states[byte / 4096 - 1] is :copied | :forked and not by_loader.has(byte)
    }))
  }

  (variables, seen)
}

fn model_differs(seen: [List<Int>], start: Int, end: Int) -> Int {
  seen.count(bytes => bytes.any(byte => start <= byte < end))
}

test "a variable is drafted, and has a DIFFERS, just if a byte of its own was seen to change" (
  drawn: HintedVariables,
  relocated: Spots,
  writers: Writers,
) with scenarios {
  with_machine(() => {
    (variables, seen) = start_writers(drawn, relocated, writers)
    var expected = List<Text>()
    for at, (name, start, size) in variables {
      count = model_differs(seen, start, start + size)
      if count == 0 or drawn[at].clue() == "changes" { continue }
      processes = writers.size.with_noun("process", "processes")
      expected.push("changes {name}  # differs in {count} of {processes}")
    }

    drafted = run_command("hints store.so --hints hints")
    expect drafted.exit_code == 0
    expect drafted.stdout.lines().filter(line => not line.starts_with("# ")).join("\n")
      == expected.join("\n")

    // Without its DIFFERS, each line is as it was.
    plain = run_command("pages store.so --hints hints").stdout.lines()
    compared = run_command("pages store.so --hints hints --compare").stdout.lines()
    expect compared.size == plain.size
    var page = 0, column = 0
    for at, line in compared {
      if line.starts_with("Page") { page = number(line[5..11]) }
      if line.find_bytes("DIFFERS") is some(found) {
        column = found
      } else if not line.starts_with("  0x") {
        expect line == plain[at]
        continue
      }

      expect line[..column] + line[column + 9..] == plain[at]
      (_, start, size) = variables.first_where(each => line.ends_with(" {each.0}")) else continue
      count = model_differs(seen, max(start, page), min(start + size, page + 4096))
      expect line[column..column + 7].trim() == if count == 0 { "" } else { "{count}" }
    }
  })
}

test "`plan --compare` prints just what it would with a hint for each variable that differs" (
  drawn: HintedVariables,
  relocated: Spots,
  writers: Writers,
) with scenarios {
  with_machine(() => {
    (variables, seen) = start_writers(drawn, relocated, writers)
    differing = variables.filter(((_, start, size)) => model_differs(seen, start, start + size) > 0)
    lines = differing.map(((name, _, _)) => "changes {name}\n").join("")
    given = scenarios.read_file("hints") else panic("the hints have been written")
    write_file("differing", lines)
    write_file("both", given + lines)
    write_file("added", given + run_command("hints store.so --hints hints").stdout)

    expect run_command("plan store.so --compare").stdout
      == run_command("plan store.so --hints differing").stdout
    expected = run_command("plan store.so --hints both")
    expect expected.exit_code == 0
    expect run_command("plan store.so --compare --hints hints").stdout == expected.stdout
    expect run_command("plan store.so --hints added") == expected
  })
}

fn missed_note(listed: Str) -> Text {
  "spoilers: note: these variables differ, but the hints don't say that they change: {listed}\n"
}

test "`plan --compare` names the first five variables that given hints missed" with scenarios {
  with_machine(() => {
    write_library(store)
    start_changed(1, 20, "ccsccc", [0x1f08, 0x2000, 0x2004, 0x2ff8, 0x4800, 0x5000, 0x6000, 0x6004])
    (hint_text, note) = each(
      ("", missed_note("handlers; frames; palette; session; net.c:retries; and 3 more")),
      ("changes net.c:*\nchanges spare", missed_note("handlers; frames; palette; session; cache")),
      ("changes *", ""),
    )

    write_file("hints", hint_text)
    expect run_command("plan store.so --compare --hints hints").stderr == unseen_note + note
    expect run_command("plan store.so --compare").stderr == unseen_note
    expect run_command("plan store.so") == failure(2, "--hints is needed (see --help)")
  })
}

test "a constant that differs was missed, and one that doesn't is still a constant" with scenarios {
  with_machine(() => {
    write_library(store)
    start_changed(1, 20, "cccc..", [0x2000])
    hint_text = "changes frames\nconstant frames\nconstant prices\n"
    write_file("hints", hint_text)
    drafted = run_command("hints store.so --hints hints").stdout
    unseen = "# page 0x3000 was copied, but no difference was seen\n"
    expect drafted == "changes frames  # differs in 1 of 1 process\n{unseen}"

    compared = run_command("plan store.so --compare --hints hints")
    expect compared.stderr == unseen_note + missed_note("frames")
    expect written_in(compared.stdout) == ["frames", "session"]

    write_file("hints", hint_text + drafted)
    expect run_command("hints store.so --hints hints").stdout == unseen
    expect run_command("plan store.so --hints hints") == CommandResult { stdout: compared.stdout }
  })
}

test "`plan --compare` doesn't take a namesake, or bytes with no name, as hinted" with scenarios {
  with_machine(() => {
    variables: List<(Text, Int, Int)> = [
      ("state", 0x2000, 4),
      ("net.c:state", 0x2004, 0xffc),
      ("prices", 0x3004, 0x17fc),
    ]
    write_library(Sample { variables: variables + [("cache", 0x4800, 0x2800)], is_stripped: true })
    start_changed(1, 20, "sccc..", [0x2000, 0x3000])
    output = run_command("plan store.so --compare").stdout
    expect output.contains("No hint or relocation explains 1 page")

    start_changed(1, 20, "scsc..", [0x2000])
    expect run_command("plan store.so --compare").stdout.contains("quiet    net.c:state")
  })
}
