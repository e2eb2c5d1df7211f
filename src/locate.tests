import ./maps { has_older_copy, parse }
import ./samples { Sample, loaded_maps }
import ./spans { Span }

const file = FileIdentity { device: 0xfe01, inode: 77, path: "/lib/my store.so" }

fn loads(text: Str) -> List<Int> { search(parse(text), file, Sample {}.library(), 4096).bases }

fn is_unclear(text: Str) -> Bool {
  search(parse(text), file, Sample {}.library(), 4096).has_unclear_load
}

fn loaded(base: Int) -> Text { loaded_maps(base, "fe:01 77    /lib/my store.so") }

test "finds each load once" {
  expect loads("") == []
  expect loads(loaded(0)) == [0]
  expect loads(loaded(0x10000) + loaded(0x50000)) == [0x10000, 0x50000]
}

test "knows the file by its inode, and by either its device or its path" {
  expect loads(loaded_maps(0x10000, "fe:01 77 /a/hard/link.so")) == [0x10000]
  expect loads(loaded_maps(0x10000, "00:2a 77 /lib/my store.so")) == [0x10000]
  expect loads(loaded_maps(0x10000, "00:2a 77 /another/disk.so")) == []
  expect loads(loaded_maps(0x10000, "fe:01 78 /lib/my store.so")) == []
}

test "a file on another disk is another file, though a container has it at the same path" {
  expect loads(loaded_maps(0x10000, "07:02 77 /lib/my store.so")) == []
}

test "notices a copy that has been replaced" {
  older = loaded_maps(0x10000, "fe:01 78 /lib/my store.so (deleted)")
  expect loads(older) == [] and has_older_copy(parse(older), file)
  expect not has_older_copy(parse(loaded(0x10000)), file)
}

test "a mapping that the loader didn't make isn't a load" {
  permissions = each("r--p", "rw-p", "rwxs", "r-xp")
  text = "10000-20000 {permissions} 0 fe:01 77 /lib/my store.so\n"
  expect loads(text) == [] and not is_unclear(text)
}

test "a load can lack any of its data, but without its code it's unclear" {
  lines = loaded(0x10000).lines()
  missing = each(0..4)
  text = (lines[..missing] + lines[missing + 1..]).join("\n")
  if missing == 0 {
    expect loads(text) == [] and is_unclear(text)
  } else {
    expect loads(text) == [0x10000]
  }
}

test "a whole load is found though its pieces wouldn't be enough" {
  ours = "fe:01 77 /lib/my store.so"
  merged = "10000-12000 rwxp 0 {ours}\n12000-15000 rw-p 2000 {ours}\n"
  moved = "10000-11000 r-xp 0 00:00 0\n11000-15000 rw-p 1000 {ours}\n"
  under_another = "f000-11000 r-xp 0 fe:01 9 /lib/other.so\n11000-15000 rw-p 1000 {ours}\n"
  text = each(merged, moved, under_another)

  // Here the data is as far into the file as it is into the load.
  var library = Sample {}.library()
  library.segments[1].file_offset = 0x1f00
  expect search(parse(text + "15000-17000 rw-p 0 00:00 0\n"), file, library, 4096).bases
    == [0x10000]
  expect search(parse(text + "15000-17000 rw-s 0 00:01 9\n"), file, library, 4096).bases == []
}

test "a second mapping of the code isn't a second load" {
  again = "50000-51000 r-xp 0 fe:01 77 /lib/my store.so\n51000-60000 rw-p 0 00:00 0\n"
  expect loads(loaded(0x10000) + again) == [0x10000]
}

test "a load that isn't whole is found once, though all its segments share a page of the file" {
  segments = List.filled_by(4, at => Segment {
    span: Span { start: at * 0x1100, end: at * 0x1100 + if at == 3 { 0x2000 } else { 0x100 } },
    file_offset: at * 0x100,
    file_size: 0x100,
    is_writable: at >= 2,
    is_executable: at == 1,
  })

  var text = ""
  for at, permissions in ["r--p", "r-xp", "r--p", each("rw-p", "rwxp")] {
    text.add(line(0x10 + at, "{permissions} 0 fe:01 77 /lib/my store.so"))
  }

  text.add(line(0x14, "rw-s 0 00:01 9 /dev/zero (deleted)"))
  library = Library { ..Sample {}.library(), segments, relro: none }
  expect search(parse(text), file, library, 4096).bases == [0x10000]
}

type PageNumber = Int where 0 <= it <= 100

// A library has two pages of code, and then a segment of data for each of these. Each has two pages
// from the file and one of zeros, and says which of them the library has since made read-only.
type DataSegments = List<[Bool; 3]> where 1 <= it.size <= 3

fn line(page: Int, rest: Str) -> Text {
  "{(page * 4096).hex(1)}-{((page + 1) * 4096).hex(1)} {rest}\n"
}

test "a load is found wherever it was linked and loaded, and whatever it has made read-only" (
  linked_at: PageNumber,
  loaded_at: PageNumber,
  drawn: DataSegments,
) {
  ours = "fe:01 77 /lib/my store.so"
  code = Segment {
    span: Span { start: linked_at * 4096, end: (linked_at + 2) * 4096 },
    file_offset: 0,
    file_size: 0x2000,
    is_writable: false,
    is_executable: true,
  }

  var library = Library { ..Sample {}.library(), segments: [code], relro: none }
  var text = line(loaded_at, "r-xp 0 {ours}") + line(loaded_at + 1, "r-xp 1000 {ours}")
  for at, sealed in drawn {
    (first, offset) = (2 + 3 * at, (2 + 2 * at) * 4096)
    library.segments.push(Segment {
      span: Span { start: (linked_at + first) * 4096, end: (linked_at + first + 3) * 4096 },
      file_offset: offset,
      file_size: 0x2000,
      is_writable: true,
      is_executable: false,
    })

    for page, is_sealed in sealed {
      permissions = if is_sealed { "r--p" } else { "rw-p" }
      source = if page < 2 { "{(offset + page * 4096).hex(1)} {ours}" } else { "0 00:00 0" }
      text.add(line(loaded_at + first + page, "{permissions} {source}"))
    }
  }

  expect search(parse(text), file, library, 4096).bases == [(loaded_at - linked_at) * 4096]
}

test "a debugger's mapping of the file isn't a load, though other memory is all around it" {
  // The first page stands where the loader would put the code, and the last two where .bss goes.
  text = line(0xf, "r-xp 0 00:00 0")
    + "10000-14000 {each("r--p", "r-xp", "r--s")} 0 fe:01 77 /lib/my store.so\n"
    + "14000-16000 {each("r--p", "rw-p")} 0 00:00 0\n"
  expect loads(text) == []
}

test "nor is an executable mapping with a writable page, if the wrong part of it is the code" {
  ours = "fe:01 77 /lib/my store.so"
  text = line(0xf, "r-xp 5000 {ours}")
    + "10000-12000 r-xp 0 {ours}\n12000-13000 rw-p 2000 {ours}\n13000-16000 r-xp 3000 {ours}\n"
  expect loads(text) == []
}
