// Measures running processes through /proc. It only reads, so it neither stops nor changes them.
import exec
import io
import system
import unix { Process }
import ./elf { Library }
import ./maps { FileIdentity }
import ./pagemap { Load, entry_size }
import ./spans { PageSize }

pub type Pid = Int where 1 <= it <= 0x7fff_ffff

// Why a process isn't in the results.
pub table Omission | message: Str {
  not_loaded       | "hasn't loaded the library"
  older_copy       | "has loaded an older copy of the library, which has since been replaced"
  denied           | "may not be inspected by this user"
  gone             | "isn't running"
  changed          | "ended or moved the library while it was being measured"
}

pub data Survey {
  page_size: PageSize,
  process_count: Int = 0,
  loads: List<Load> = [],
  omitted: List<(Pid, Omission)> = [],
}

pub data Unreadable { message: Text }

const at_pagesz = 6

// The kernel gives each process its page size in the auxiliary vector, a list of keys and values.
fn read_page_size() -> PageSize {
  for entry in io.read("/proc/self/auxv").chunks(16) {
    if entry.le64(0) != at_pagesz { continue }
    if entry.le64(8) is some(value) and Int.of(value) is some(size) {
      return PageSize.of(size) else break
    }
  }

  fail Unreadable { message: "/proc/self/auxv doesn't give the page size" }
}

fn other_processes() -> List<Pid> {
  pids = io.list_names("/proc").filter_map(name => Pid.of(try name.parse_digits(10)))
  pids.filter(pid => pid != Process.pid()).sorted()
}

// Says why a file in the folder of a process, or of one of its threads, couldn't be read.
fn omission_for(error: io.Error, folder: Path) -> Omission {
  if error.reason is :denied { return :denied }

  // The kernel gives several errors for a process that ends during the read.
  if error.reason is :missing or not io.exists(folder) { return :gone }
  fail error
}

// A thread's ID also has a folder in /proc, which shows the same memory as its process's.
fn process_of(id: Pid) -> Pid {
  folder: Path = "/proc/{id}"
  status = io.read("{folder}/status") catch e { fail omission_for(e, folder) }
  for line in status.split('\n') {
    digits = line.strip_prefix("Tgid:\t") else continue
    return Pid.of(digits.parse_digits(10) else break) else break
  }

  fail Unreadable { message: "/proc/{id}/status doesn't say which process it is" }
}

fn read_maps(folder: Path) -> List<maps.Mapping> {
  bytes = io.read("{folder}/maps") catch e { fail omission_for(e, folder) }
  maps.parse(system.decode_file_name(bytes)) catch e {
    fail Unreadable { message: "{folder}/maps has a line in an unknown form: {e.line}" }
  }
}

// Returns a folder that shows the process's memory, and the mappings there. Once the first thread
// has ended, only the others' folders do.
fn find_memory(pid: Pid) -> (Path, List<maps.Mapping>) {
  folder: Path = "/proc/{pid}"
  mappings = read_maps(folder)
  if not mappings.is_empty() { return (folder, mappings) }

  for id in io.list_names("{folder}/task") catch e { fail omission_for(e, folder) } {
    thread: Path = "{folder}/task/{id}"
    shown = read_maps(thread) catch Omission(:gone) { continue }
    if not shown.is_empty() { return (thread, shown) }
  }

  fail Omission.not_loaded
}

// A pagemap is hundreds of gigabytes long. The standard library only reads a file like it from
// start to end, so dd reads the part that's needed.
fn read_pagemap(folder: Path, first_page: Int, page_count: Int) -> List<u8> {
  path: Path = "{folder}/pagemap"
  skip = first_page * entry_size
  count = page_count * entry_size
  run = exec.run(
    "dd bs=65536 iflag=skip_bytes,count_bytes if={exec.any_argument(path)} skip={skip} count={count}",
    exec.Start { settings: [exec.EnvVar { name: "LC_ALL", value: "C" }] },
  ) catch e {
    fail Unreadable { message: "{e}" }
  }

  entries = run.output_if_ok() else fail Unreadable { message: run.error.utf8_lossy().trim() }
  if entries.size != count { fail Unreadable { message: "{path} ended early" } }

  copy entries
}

fn read_load(folder: Path, base: Int, library: Library, page_size: PageSize) -> Load {
  var load = Load { base }
  for segment in library.segments {
    if not segment.is_writable { continue }

    first_page = (base + segment.span.start) / page_size
    entries = read_pagemap(folder, first_page, segment.span.page_count(page_size))
    load.add_segment(segment, entries, page_size)
  }

  load
}

fn measure(pid: Pid, file: FileIdentity, library: Library, page_size: PageSize) -> List<Load> {
  (folder, mappings) = find_memory(pid)
  bases = maps.find_loads(mappings, file, library, page_size)
  if bases.is_empty() {
    fail if maps.has_older_copy(mappings, file) { Omission.older_copy } else { Omission.not_loaded }
  }

  var loads = List<Load>(), failure: Unreadable? = none
  for base in bases {
    loads.push(read_load(folder, base, library, page_size) catch e {
      failure = e
      break
    })
  }

  // After an exit, an exec or a dlclose, the flags are missing, or they describe other memory.
  later_mappings = read_maps(folder) catch Omission(_) { fail Omission.changed }
  if maps.find_loads(later_mappings, file, library, page_size) != bases { fail Omission.changed }
  if failure is some(reason) {
    // A user who may read a process's maps can be denied its pagemap, and only dd's words say so.
    if reason.message.ends_with("Permission denied") { fail Omission.denied }
    fail reason
  }

  loads
}

// Measures these processes, or every process if there are none.
pub fn survey(chosen: [Pid], file: FileIdentity, library: Library) -> Survey {
  var found = Survey { page_size: read_page_size() }
  var seen = Set<Pid>()
  ids = if chosen.is_empty() { other_processes() } else { copy chosen }
  for id in ids {
    found.loads += {
      // /proc lists only processes, but a user may name a thread.
      pid = if chosen.is_empty() { id } else { process_of(id) }
      if not seen.add(pid) { continue }
      measure(pid, file, library, found.page_size)
    } catch Omission(reason) {
      found.omitted.push((id, reason))
      continue
    }

    found.process_count += 1
  }

  found
}
