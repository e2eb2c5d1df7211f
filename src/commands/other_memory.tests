// Helpers that have other memory in place of some of the library's.
import server/scenarios { run_command, write_file }
import ./drawn_store { State }
import ./machine { start_changed, start_in_family, store, store_file, with_machine, write_library }
import ./output { failure }

// What a helper may have in place of a page of the library's.
table Occupant   | line: Str? {
  kept           | none
  private_memory | "rw-p 0 00:00 0"
  shared_memory  | "rw-s 0 00:01 9 /dev/zero (deleted)"
  other_file     | "rw-p 0 fe:01 9 /here/other"
}

// Pages 1 to 4 are from the file, so there even private memory can be told from the library's.
fn Occupant.is_foreign(self, page: Int) -> Bool {
  self != :kept and (self != :private_memory or page <= 4)
}

const too_little = "may have loaded the library, but too little of it is left to tell where"

const overlaid_note =
  "spoilers: note: 1 process has other memory in place of some of the library's "
    + "data. That's neither counted nor compared, so an estimate may be off\n"

// Takes the occupants of pages 1 to 6. The helper has loaded the library at page 1.
fn write_overlaid_maps(pid: Int, occupants: [Occupant; 6]) {
  file = store_file()
  lines = List.filled_by(6, at => {
    own = if at < 4 { "rw-p {at}000 {file}" } else { "rw-p 0 00:00 0" }
    "{at + 2}000-{at + 3}000 {occupants[at].line else own}\n"
  })

  write_file("/proc/{pid}/maps", "1000-2000 r-xp 0 {file}\n{lines.join("")}")
}

test "pages of other memory are neither counted nor compared, and all the rest are as they were" (
  occupants: [Occupant; 6],
  states: [State; 6],
) with scenarios {
  with_machine(() => {
    write_library(store)
    changed = [0x1f08, 0x2000, 0x3100, 0x4800, 0x5000, 0x6000]
    command = each("pages store.so", "pages store.so --compare", "hints store.so") + " -p 20"
    foreign = List.filled_by(6, at => occupants[at].is_foreign(at + 1))
    own_states = List.filled_by(6, at => if foreign[at] { "." } else { "{states[at].letter}" })
    start_changed(1, 20, own_states.join(""), changed)
    var expected = run_command(command)
    if foreign[..4].all(is_foreign => is_foreign) {
      expected = failure(1, "process 20 {too_little}")
    } else if foreign.has(true) {
      expected.stderr = overlaid_note + expected.stderr
    }

    start_changed(1, 20, states.map(state => state.letter).join(""), changed)
    write_overlaid_maps(20, occupants)
    expect run_command(command) == expected
  })
}

test "notes a process that has too little left, and locked memory that isn't the library's is no lock"
    with scenarios {
  with_machine(() => {
    start_in_family(1, 20, "cccccc")
    write_overlaid_maps(20, [:kept, :kept, :kept, :kept, :shared_memory, :kept])
    write_file("/proc/20/status", "VmLck:\t       4 kB\n")
    write_file("/proc/20/smaps", "6000-7000 rw-s 0 00:01 9 /dev/zero (deleted)\nVmFlags: lo\n")
    start_in_family(1, 30, "cccccc")
    write_overlaid_maps(30, [:private_memory; 6])
    run = run_command("pages store.so")
    expect run.stdout.starts_with("Measured 1 process: 5 private copies")
    expect run.stderr == "spoilers: note: left out process 30, which {too_little}\n{overlaid_note}"
  })
}
