// Measures running processes through /proc. It only reads, so it neither stops nor changes them.
import exec
import io
import system
import tasks
import unix { Process }
import ./blocks { Blocks }
import ./compare { Differences, Row }
import ./elf { Library, Segment }
import ./locate
import ./maps { FileIdentity }
import ./own_data { OwnData }
import ./pagemap { Load, entry_size }
import ./spans { PageSize, Span }

pub type Pid = Int where 1 <= it <= 0x7fff_ffff

// Why a process isn't in the results.
pub table Omission | message: Str {
  not_loaded       | "hasn't loaded the library"
  older_copy       | "has loaded an older copy of the library, which has since been replaced"
  too_little_left  | "may have loaded the library, but too little of it is left to tell where"
  denied           | "may not be inspected by this user"
  gone             | "isn't running"
  changed          | "ended or moved the library while it was being measured"
}

pub data Survey {
  page_size: PageSize,
  process_count: Int = 0,
  locked_count: Int = 0,    // the processes that have locked any of the library's data
  overlaid_count: Int = 0,  // those that have other memory in place of any
  loads: List<Load> = [],
  omitted: List<(Pid, Omission)> = [],
  differences: Differences? = none,  // none unless memory was compared
}

// What a process's memory is compared with: the library's file, and its variables.
pub data Original { file: read io.File, blocks: read Blocks }

// What's been found in one process.
data Measurement { is_overlaid: Bool, loads: List<Load> = [], differing: Set<Row> = Set() }

pub data Unreadable { message: Text }

const at_pagesz = 6

// Memory is compared a few pieces at a time, so that little of it is ever held. Most of the time
// goes to starting dd for each.
const piece_pages = 256
const pieces_at_once = 4

// The kernel gives each process its page size in the auxiliary vector, a list of keys and values.
fn read_page_size() -> PageSize {
  for entry in io.read("/proc/self/auxv").chunks(16) {
    if entry.le64(0) != at_pagesz { continue }
    if entry.le64(8) is some(value) and Int.of(value) is some(size) {
      return PageSize.of(size) else break
    }
  }

  fail Unreadable { message: "/proc/self/auxv doesn't give the page size" }
}

fn other_processes() -> List<Pid> {
  pids = io.list_names("/proc").filter_map(name => Pid.of(try name.parse_digits(10)))
  pids.filter(pid => pid != Process.pid()).sorted()
}

// Says why a file in the folder of a process, or of one of its threads, couldn't be read.
fn omission_for(error: io.Error, folder: Path) -> Omission {
  if error.reason is :denied { return :denied }

  // The kernel gives several errors for a process that ends during the read.
  if error.reason is :missing or not io.exists(folder) { return :gone }
  fail error
}

// A thread's ID also has a folder in /proc, which shows the same memory as its process's.
fn process_of(id: Pid) -> Pid {
  folder: Path = "/proc/{id}"
  status = io.read("{folder}/status") catch e { fail omission_for(e, folder) }
  for line in status.split('\n') {
    digits = line.strip_prefix("Tgid:\t") else continue
    return Pid.of(digits.parse_digits(10) else break) else break
  }

  fail Unreadable { message: "/proc/{id}/status doesn't say which process it is" }
}

fn read_maps(folder: Path) -> List<maps.Mapping> {
  bytes = io.read("{folder}/maps") catch e { fail omission_for(e, folder) }
  maps.parse(system.decode_file_name(bytes)) catch e {
    fail Unreadable { message: "{folder}/maps has a line in an unknown form: {e.line}" }
  }
}

// For smaps the kernel looks at every page, so it isn't read if the process has locked nothing.
fn read_locked(folder: Path) -> List<maps.Mapping> {
  status = io.read("{folder}/status") catch e { fail omission_for(e, folder) }
  if status.split('\n').any(line => line.strip_prefix("VmLck:")?.trim() == "0 kB") { return [] }

  bytes = io.read("{folder}/smaps") catch e { fail omission_for(e, folder) }
  maps.parse_locked(system.decode_file_name(bytes)) catch e {
    fail Unreadable { message: "{folder}/smaps has a line in an unknown form: {e.line}" }
  }
}

// Returns a folder that shows the process's memory, and the mappings there. Once the first thread
// has ended, only the others' folders do.
fn find_memory(pid: Pid) -> (Path, List<maps.Mapping>) {
  folder: Path = "/proc/{pid}"
  mappings = read_maps(folder)
  if not mappings.is_empty() { return (folder, mappings) }

  for id in io.list_names("{folder}/task") catch e { fail omission_for(e, folder) } {
    thread: Path = "{folder}/task/{id}"
    shown = read_maps(thread) catch Omission(:gone) { continue }
    if not shown.is_empty() { return (thread, shown) }
  }

  fail Omission.not_loaded
}

// A pagemap is hundreds of gigabytes long, and a process's memory is longer. The standard library
// only reads a file like those from start to end, so dd reads the part that's needed.
fn read_part(path: Path, skip: Int, count: Int) -> List<u8> {
  run = exec.run(
    "dd bs=65536 iflag=skip_bytes,count_bytes if={exec.any_argument(path)} skip={skip} count={count}",
    exec.Start { settings: [exec.EnvVar { name: "LC_ALL", value: "C" }] },
  ) catch e {
    fail Unreadable { message: "{e}" }
  }

  bytes = run.output_if_ok() else fail Unreadable { message: run.error.utf8_lossy().trim() }
  if bytes.size != count { fail Unreadable { message: "{path} ended early" } }

  copy bytes
}

pub fn read_memory(folder: Path, base: Int, piece: Span) -> List<u8> {
  read_part("{folder}/mem", base + piece.start, piece.size())
}

// A user who may read a process's maps can be denied its pagemap or its memory, and only dd's words
// say so. Some kernels also refuse to read a page that the process has made unreadable.
fn Unreadable.is_refusal(self) -> Bool {
  @message.ends_with("Permission denied")
    or @message.contains("/mem': Operation not permitted")
    or @message.contains("/mem': Input/output error")
}

// Returns the bytes that the file gives to this piece of a segment.
fn read_original(file: io.File, segment: Segment, piece: Span) -> List<u8> {
  var bytes = List<u8>()
  if piece.start < segment.file_end() {
    offset = segment.file_offset + piece.start - segment.span.start
    bytes = file.read_exact(offset, min(piece.end, segment.file_end()) - piece.start)
      else fail Unreadable { message: "{file.name}: {elf.Problem.truncated.message}" }
  }

  bytes.grow_to(piece.size(), 0)
  bytes
}

fn Measurement.add_load(
  edit self,
  folder: Path,
  own: OwnData,
  library: Library,
  page_size: PageSize,
  original: Original?,
) {
  base = own.base
  var load = Load { base }
  for segment in library.segments {
    if not segment.is_writable { continue }

    skip = (base + segment.span.start) / page_size * entry_size
    flags = read_part("{folder}/pagemap", skip, segment.span.page_count(page_size) * entry_size)
    entries = pagemap.entries_within(own.parts, segment, flags, page_size)
    load.add_segment(segment, entries, page_size)

    Original { file, blocks } = original else continue
    pieces = pagemap.comparable_pieces(segment, entries, page_size, piece_pages)
    found = tasks.map(pieces, max_tasks: pieces_at_once, piece => {
      memory = read_memory(folder, base, piece)
      expected = read_original(file, segment, piece)
      compare.differing_rows(piece, memory, expected, page_size, blocks, library)
    })

    for rows in found { @differing.add_all(rows) }
  }

  @loads.push(load)
}

// Returns what each load has of the library's data, or fails with the reason that there's none.
fn find_loads(
  mappings: [maps.Mapping],
  file: FileIdentity,
  library: Library,
  page_size: PageSize,
) -> List<OwnData> {
  found = locate.search(mappings, file, library, page_size)
  if found.bases.is_empty() {
    if maps.has_older_copy(mappings, file) { fail Omission.older_copy }
    if found.has_unclear_load { fail Omission.too_little_left }
    fail Omission.not_loaded
  }

  found.bases.map(base => OwnData.of(mappings, file, library, base, page_size))
}

fn measure(
  pid: Pid,
  file: FileIdentity,
  library: Library,
  page_size: PageSize,
  original: Original?,
) -> Measurement {
  (folder, mappings) = find_memory(pid)
  owned = find_loads(mappings, file, library, page_size)
  var found = Measurement { is_overlaid: owned.any(own => own.is_overlaid) }
  var failure: Unreadable? = none
  for own in owned {
    found.add_load(folder, own, library, page_size, original) catch Unreadable(e) {
      failure = e
      break
    }
  }

  // Locking other memory that's in the library's place copies none of its pages, so only a lock on
  // its own bytes counts.
  locked = read_locked(folder) catch Omission(:gone) { fail Omission.changed }
  is_locked = owned.any(own => own_data.is_in_any(locked, file, library, own.base, page_size))
  for edit load in found.loads { load.is_locked = is_locked }

  // After an exit, an exec or a dlclose, what was read is missing, or it describes other memory.
  later = find_loads(read_maps(folder), file, library, page_size) catch Omission(_) {
    fail Omission.changed
  }

  if later != owned { fail Omission.changed }
  if failure is some(reason) {
    if reason.is_refusal() { fail Omission.denied }
    fail reason
  }

  found
}

// Measures these processes, or every process if there are none. Their memory is only read if
// there's an original to compare it with.
pub fn survey(chosen: [Pid], file: FileIdentity, library: Library, original: Original?) -> Survey {
  var found = Survey { page_size: read_page_size(), differences: original.map(_ => Differences {}) }
  var seen = Set<Pid>()
  ids = if chosen.is_empty() { other_processes() } else { copy chosen }
  for id in ids {
    measured = {
      // /proc lists only processes, but a user may name a thread.
      pid = if chosen.is_empty() { id } else { process_of(id) }
      if not seen.add(pid) { continue }
      measure(pid, file, library, found.page_size, original)
    } catch Omission(reason) {
      found.omitted.push((id, reason))
      continue
    }

    found.process_count += 1
    found.locked_count += Int(measured.loads.any(load => load.is_locked))
    found.overlaid_count += Int(measured.is_overlaid)
    found.loads += measured.loads
    if edit found.differences is some(differences) { differences.add_process(measured.differing) }
  }

  found
}
