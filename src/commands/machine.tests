// The simulated machine on which the tests in this folder run the real main. Its /proc is made of
// plain files, and its library is store.so.
import io
import system
import server/scenarios { write_file }
import ../main
import ../samples { Sample, entries, loaded_maps }

pub const store = Sample {
  variables: [
    ("handlers", 0x1f00, 0x100),
    ("frames", 0x2000, 4),
    ("palette", 0x2004, 0xff4),
    ("session", 0x2ff8, 16),
    ("prices", 0x3008, 0x17f8),
    ("net.c:retries", 0x4800, 4),
    ("cache", 0x4804, 0x17fc),
    ("net.c:errors", 0x6000, 4),
    ("spare", 0x6004, 0xffc),
  ],
  relocations: [0x1f00],
}

fn operand(name: Str) -> Text {
  for argument in Env.args() {
    if argument.strip_prefix("{name}=") is some(value) { return value }
  }

  panic("dd is given each operand")
}

// Reading a page that isn't in RAM would map it, and the file's pages have nothing to show.
fn check_pages_read(folder: Str, skip: Int, count: Int) {
  flags = io.read(system.any_path("{folder}/pagemap"))
  for page in skip / 4096..(skip + count).ceil_div(4096) {
    if flags[8 * page + 7] is not 0x80 | 0x81 { panic("only copies in RAM are read") }
  }
}

// If the file /exit exists, the process ends just as its flags are read. If the file NAME.error
// does, reading NAME fails with those words, or ends the process if there are none.
fn fake_dd(_name: Str) -> u8 {
  // With any other operand, such as of=, dd could write to the process.
  if Env.args().map(argument => "{argument.cut('=').0}") != ["bs", "iflag", "if", "skip", "count"] {
    panic("dd is only asked to read")
  }

  path = operand("if")
  skip = operand("skip").to_int() else panic("skip is a number")
  count = operand("count").to_int() else panic("count is a number")
  {
    if io.exists("/exit") {
      io.remove_tree(system.any_path(path.trim_suffix("/pagemap")))
    }

    if path.strip_suffix("/mem") is some(folder) { check_pages_read(folder, skip, count) }
    if io.exists(system.any_path("{path}.error")) {
      words = io.read_text(system.any_path("{path}.error"))
      if words.is_empty() {
        io.remove_tree(system.any_path(path.cut_last('/').0))
        return 0
      }

      io.print_error("dd: error reading '{path}': {words}\n0+0 records in")
      return 1
    }

    io.write_stdout(io.read(system.any_path(path))[skip..].first_items(count))
  } catch e {
    // The real one words its errors in the user's language.
    is_plain = Env.get("LC_ALL") is some(locale) and locale == "C"
    denied = if is_plain { "Permission denied" } else { "Keine Berechtigung" }
    reason = if e.reason is :denied { denied } else { "{e.reason}" }
    io.print_error("dd: failed to open '{path}': {reason}")
    return 1
  }

  0
}

pub fn with_machine(scene: fn()) {
  auxv = [u64(33), 1, 6, 4096, 0, 0].flat_map(word => copy word.le_bytes()[..])
  scenarios.run(
    main.main,
    autostart: false,
    files: [
      ("store.so", store.bytes()),
      ("/proc/self/auxv", auxv),
      ("/proc/1/status", "Tgid:\t1\n"),
      ("/proc/1/maps", ""),
      ("/proc/1/task/1/maps", ""),
    ],
    other_programs: fake_dd,
    scene,
  )
}

pub fn store_file() -> Text {
  stat = io.stat("store.so") catch e { panic("{e}") }
  "00:00 {stat?.inode else 0} /here/store.so"
}

pub fn store_maps(base: Int) -> Text { loaded_maps(base, store_file()) }

// `states` has a letter for each of the pages from 1 to 6, as `entries` takes them.
pub fn write_memory(folder: Str, first_page: Int, states: Str) {
  write_file("{folder}/status", "VmLck:\t       0 kB\n")
  write_file("{folder}/maps", store_maps(first_page * 4096))
  write_file("{folder}/pagemap", entries("c".repeat(first_page + 1) + states + "cc"))
}

pub fn write_status(id: Int, pid: Int) {
  write_file("/proc/{id}/status", "Name:\tTgid: 7\nTgid:\t{pid}\nPid:\t{id}\nVmLck:\t       0 kB\n")
}

// A family's number is the page that it has loaded the library at.
pub fn start_in_family(family: Int, pid: Int, states: Str) {
  write_memory("/proc/{pid}", family, states)
  write_status(pid, pid)
}

pub fn start_helper(pid: Int, states: Str) { start_in_family(pid, pid, states) }

// Writes the library, with bytes other than 0 in its data, and past that, where .bss would be.
pub fn write_library(sample: Sample) {
  var bytes = sample.bytes()
  while bytes.size < 0x6000 { bytes.push(u8(1 + bytes.size % 251)) }
  write_file("store.so", bytes)
}

// Returns the memory of a load, up to the end of page 6, in which just these bytes have changed.
pub fn memory_with(changed: [Int]) -> List<u8> {
  file = scenarios.read_file_bytes("store.so") else panic("the library has been written")
  var memory = List.filled(0x1000, u8(0)) + file[..0x3800] + List.filled(0x2800, u8(0))
  for address in Set.of(changed) { memory[address] ^= 0x80 }
  memory
}

pub fn start_changed(family: Int, pid: Int, states: Str, changed: [Int]) {
  start_in_family(family, pid, states)
  write_file("/proc/{pid}/mem", List.filled(family * 4096, u8(0xee)) + memory_with(changed))
}
