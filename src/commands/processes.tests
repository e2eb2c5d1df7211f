// Which processes are measured, and what's said of the others.
import server/scenarios { run_command, write_file }
import ../samples { loaded_maps }
import ./machine { start_helper, with_machine, write_memory, write_status }
import ./output { failure }

fn first_line(arguments: Str) -> Text { run_command(arguments).stdout.cut('\n').0 }

test "measures every process with the library, or just those that are chosen" with scenarios {
  with_machine(() => {
    start_helper(20, "ccsc.c")
    start_helper(30, "cssc..")
    expect first_line("pages store.so")
      == "Measured 2 processes: 6 private copies of 4 pages, costing 24 KiB."
    expect first_line("pages store.so -p 30 -p 30")
      == "Measured 1 process: 2 private copies of 2 pages, costing 8 KiB."
  })
}

test "says why a process can't be measured" with scenarios {
  with_machine(() => {
    expect run_command("pages store.so")
      == failure(1, "found no process that has loaded /here/store.so")
    expect run_command("pages store.so -p 1") == failure(1, "process 1 hasn't loaded the library")
    expect run_command("pages store.so -p 99") == failure(1, "process 99 isn't running")

    start_helper(20, "cc")
    expect run_command("pages store.so") == failure(1, "/proc/20/pagemap ended early")

    write_file("/exit", "")
    expect run_command("pages store.so -p 20")
      == failure(1, "process 20 ended or moved the library while it was being measured")
  })
}

test "notes what it left out" with scenarios {
  with_machine(() => {
    start_helper(20, "cfsc.f")
    start_helper(30, "cccccc")
    scenarios.main_host().edit_disk(disk => disk.denied = ["/proc/30/maps"])
    write_file("/proc/40/maps", loaded_maps(0, "00:00 999 /here/store.so (deleted)"))
    run = run_command("pages store.so")
    expect run.stdout.starts_with("Measured 1 process: 3 private copies")
    expect run.stderr.lines().map(line => "{line.trim_prefix("spoilers: note: ")}") == [
      "left out process 40, which has loaded an older copy of the library, which has since been replaced",
      "left out 1 process that this user may not inspect",
      "a copy that forked processes still share is counted once",
      "didn't count 1 mapping of a .bss page that was only read, or is shared since a fork",
    ]
  })
}

// The kernel can let a user read the maps of a sandboxed helper, while root owns its pagemap.
test "a process whose flags are denied is left out, and the others are still measured"
    with scenarios {
  with_machine(() => {
    start_helper(20, "ccsc..")
    start_helper(30, "cccccc")
    scenarios.main_host().edit_disk(disk => disk.denied = ["/proc/30/pagemap"])
    run = run_command("pages store.so")
    expect run.stderr == "spoilers: note: left out 1 process that this user may not inspect\n"
    expect run.stdout.starts_with("Measured 1 process: 3 private copies")
  })
}

test "whichever of a chosen process's files is denied, that's the reason given" with scenarios {
  with_machine(() => {
    write_status(30, 30)
    write_file("/proc/30/maps", "")
    write_memory("/proc/30/task/31", 30, "cccccc")
    name = each("status", "maps", "task", "task/31/maps", "task/31/pagemap", "task/31/status")
    scenarios.main_host().edit_disk(disk => disk.denied = ["/proc/30/{name}"])
    expect run_command("pages store.so -p 30")
      == failure(1, "process 30 may not be inspected by this user")
  })
}

data Thread { has_ended: Bool, is_chosen: Bool }
type Threads = List<Thread> where 1 <= it.size <= 4
type Processes = List<Threads> where it.size <= 3

test "a process counts once if any of its threads is alive, whichever of them are chosen" (
  processes: Processes,
) with scenarios {
  with_machine(() => {
    var options = ""
    for at, threads in processes {
      pid = 20 + 10 * at
      is_alive = threads.any(thread => not thread.has_ended)
      for number, thread in threads {
        id = pid + number
        folder = "/proc/{pid}/task/{id}"
        if thread.has_ended {
          write_file("{folder}/maps", "")
        } else {
          write_memory(folder, pid, "ccsc..")
        }

        // A thread's own folder isn't listed in a real /proc, so this has no maps to be found.
        write_status(id, pid)
        if thread.is_chosen and is_alive { options.add(" -p {id}") }
      }

      if threads[0].has_ended {
        write_file("/proc/{pid}/maps", "")
      } else {
        start_helper(pid, "ccsc..")
      }
    }

    count = processes.count(threads => {
      threads.any(thread => not thread.has_ended)
        and (options.is_empty() or threads.any(thread => thread.is_chosen))
    })

    run = run_command("pages store.so{options}")
    expect run.exit_code == Int(count == 0)
    expect count == 0
      or run.stdout.starts_with("Measured {count.with_noun("process", "processes")}: {3 * count} ")
  })
}
