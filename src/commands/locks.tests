// Helpers that have locked some of their memory.
import server/scenarios { CommandResult, run_command, write_file }
import ../samples { entries }
import ./machine {
  start_helper, start_in_family, store_file, store_maps, with_machine, write_status,
}
import ./output { estimate_for }

// Has a helper lock one page, by the library's numbers. Its data is on pages 1 to 6.
fn lock_page(family: Int, pid: Int, page: Int) {
  write_file("/proc/{pid}/status", "Tgid:\t{pid}\nVmLck:\t       4 kB\n")
  smaps = List.filled_by(9, at => {
    start = (family + at) * 4096
    source = if at <= 4 { "{max(at - 1, 0)}000 {store_file()}" } else { "0 00:00 0 " }
    "{start.hex(1)}-{(start + 4096).hex(1)} rw-p {source}\nSize: 4 kB\n"
      + "VmFlags: rd wr {if at == page { "lo " } else { "" }}ac \n"
  })

  write_file("/proc/{pid}/smaps", smaps.join(""))
}

fn locked_note(processes: Str) -> Text {
  "spoilers: note: {processes} locked some of the library's data, and locked pages are copied "
    + "whether or not they're written, so the savings may fall short\n"
}

test "a process that has locked any page of the data saves nothing, and its copies still count"
    with scenarios {
  with_machine(() => {
    write_file("hints", "changes frames\nchanges session\nchanges net.c:*\n")
    start_helper(20, "cccccc")
    start_helper(30, "ccsc.c")
    plain = run_command("pages store.so")
    unlocked = estimate_for("")
    page = each(0..9)
    lock_page(20, 20, page)
    if page is not 1..=6 {
      expect run_command("pages store.so") == plain and estimate_for("") == unlocked
      return
    }

    expect run_command("pages store.so")
      == CommandResult { ..plain, stderr: locked_note("1 process has") }
    expect estimate_for(" -p 30") == 2 and estimate_for("") == 6 + 2

    lock_page(30, 30, 2)
    run = run_command("plan store.so --hints hints")
    expect run.stderr == locked_note("2 processes have") and run.exit_code == 0
    expect run.stdout.contains("no layout is proposed")
  })
}

test "a family saves none of the copies that a locked relative shares" with scenarios {
  with_machine(() => {
    write_file("hints", "changes frames\nchanges session\nchanges net.c:*\n")
    (states, estimate) = each(("ffff..", 4 + 2), ("fcccc.", 4 + 1 + 1 + 2))
    start_in_family(1, 20, states)
    lock_page(1, 20, 2)
    start_in_family(1, 21, "ffff..")
    start_in_family(1, 22, "ffff..")
    start_helper(30, "ccsc.c")
    expect estimate_for("") == estimate
  })
}

test "a process that has locked one of its two loads saves nothing in either" with scenarios {
  with_machine(() => {
    write_file("hints", "changes frames\nchanges net.c:*\n")
    write_status(20, 20)
    write_file("/proc/20/maps", store_maps(0) + store_maps(9 * 4096))
    write_file("/proc/20/pagemap", entries("sccsc.c...ccsc.c"))
    expect estimate_for("") == 4
    lock_page(each(0, 9), 20, 2)
    expect estimate_for("") is none
    expect run_command("pages store.so").stderr == locked_note("1 process has")
  })
}
