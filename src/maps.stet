// Reads /proc/PID/maps and smaps, and says what one mapping has of a library.
import ./elf { Segment }
import ./spans { Span }

pub data Mapping {
  span: Span,
  is_writable: Bool,
  is_executable: Bool,
  is_private: Bool,
  file_offset: Int?,  // none if it's too large for any file, as a device's can be
  device: u64,
  inode: u64,
  path: Text,
}

// Which file the library is. `path` has its links resolved.
pub data FileIdentity { device: u64, inode: u64, path: Text }

pub data BadLine { line: Text }

fn hex(digits: Str?) -> Int? { (try digits).parse_digits(16) }

// Packs the two numbers as stat does.
fn device_number(major: u32, minor: u32) -> u64 {
  (u64(major & 0xffff_f000) << 32)
    | (u64(major & 0xfff) << 8)
    | (u64(minor & 0xffff_ff00) << 12)
    | u64(minor & 0xff)
}

// The kernel makes up a device for btrfs, overlayfs and the like. Its major number is 0.
fn is_disk(device: u64) -> Bool { (device & device_number(0xffff_ffff, 0)) != 0 }

// A line looks like "7f00-7f80 rw-p 00002000 fe:00 3262      /usr/lib/libc.so.6".
fn parse_line(line: Str) -> Mapping? {
  var fields = List<Str>(), rest = line
  for _ in 0..5 {
    (field, after) = rest.cut(' ')
    fields.push(field)
    rest = after else ""
  }

  (start, end) = fields[0].cut('-')
  first = try hex(start)
  [_, write, execute, sharing] = fields[1].bytes else return none
  (major, minor) = fields[3].cut(':')
  Mapping {
    span: try Span.sized(first, (try hex(end)) - first),
    is_writable: write == 'w',
    is_executable: execute == 'x',
    is_private: sharing == 'p',
    file_offset: hex(fields[2]),
    device: device_number(try u32.of(try hex(major)), try u32.of(try hex(minor))),
    inode: try fields[4].to_u64(),
    path: rest.trim_start(),
  }
}

// Returns the mappings in order of address. It leaves out the kernel's, such as [vsyscall].
pub fn parse(text: Str) -> List<Mapping> {
  var mappings = List<Mapping>()
  for line in text.split('\n') {
    if line.is_empty() or line.ends_with(" [vsyscall]") { continue }
    mappings.push(parse_line(line) else fail BadLine { line })
  }

  mappings
}

// Returns the mappings that smaps shows as locked. It has the lines of maps, each followed by
// fields such as "VmFlags: rd wr lo".
pub fn parse_locked(text: Str) -> List<Mapping> {
  var locked = List<Mapping>(), header = ""
  for line in text.split('\n') {
    (name, rest) = line.cut(' ')
    if not name.ends_with(":") { header = line }
    if name == "VmFlags:" and rest is some(flags) and flags.words().has("lo") {
      locked += parse(header)
    }
  }

  locked
}

// On btrfs and overlayfs, maps can show another device than stat does, so the path will do instead.
// But two disks never have the same file.
pub fn Mapping.is_of(self, file: FileIdentity) -> Bool {
  may_be_same_device = not is_disk(@device) or not is_disk(file.device)
  @inode == file.inode and (@device == file.device or may_be_same_device and @path == file.path)
}

// Returns whether the process has a file that was at the library's path until it was replaced.
pub fn has_older_copy(mappings: [Mapping], file: FileIdentity) -> Bool {
  deleted = "{file.path} (deleted)"
  mappings.any(mapping => mapping.path == deleted and not mapping.is_of(file))
}

pub fn mapping_at(mappings: [Mapping], address: Int) -> read Mapping? {
  mapping = try mappings.get(mappings.partition_point(each => each.span.end <= address))
  if mapping.span.has(address) { mapping } else { none }
}

// The byte at this address is private, and comes from that offset of this very file.
pub spec fn maps_byte(mappings: [Mapping], address: Int, file: FileIdentity, offset: Int) -> Bool {
  any mapping in mappings {
    mapping.span.start <= address < mapping.span.end
      and mapping.is_private
      and mapping.inode == file.inode
      and (mapping.device == file.device
        or mapping.path == file.path and not (is_disk(mapping.device) and is_disk(file.device)))
      and mapping.file_offset is some(first)
      and first + address - mapping.span.start == offset
  }
}

// Returns whether this maps the file at the addresses that the loader would give the segment.
pub fn Mapping.lines_up_with(self, file: FileIdentity, segment: Segment, base: Int) -> Bool {
  @is_of(file) and @file_offset == segment.file_offset + @span.start - base - segment.span.start
}

pub fn Mapping.overlaps(self, segment: Segment, base: Int) -> Bool {
  @span.start < base + segment.span.end and base + segment.span.start < @span.end
}
