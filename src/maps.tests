import ./samples { Sample, loaded_maps }

const file = FileIdentity { device: 0xfe01, inode: 77, path: "/lib/my store.so" }

fn loads(text: Str) -> List<Address> { find_loads(parse(text), file, Sample {}.library(), 4096) }

fn loaded(base: Int) -> Text { loaded_maps(base, "fe:01 77    /lib/my store.so") }

test "reads each field of a line" {
  text = "7f00-8f00 rw-p 00002000 103:1ab 3262    /a b (deleted)\n9000-a000 r-xs 0 00:00 0 \n"
    + "ffffffffff600000-ffffffffff601000 --xp 00000000 00:00 0    [vsyscall]\n"
  [named, anonymous] = parse(text) else panic("there are two")
  expect named == Mapping {
    span: Span { start: 0x7f00, end: 0x8f00 },
    is_writable: true,
    is_executable: false,
    is_private: true,
    file_offset: 0x2000,
    device: 0x1103ab,
    inode: 3262,
    path: "/a b (deleted)",
  }

  expect anonymous.is_executable and not anonymous.is_private and anonymous.path == ""
  expect parse(each("7f00", "8-7 rw-p 0 0:0 0", "7-8 rw 0 0:0 0")) fails BadLine { .. }
}

test "finds each load once" {
  expect loads("") == []
  expect loads(loaded(0)) == [0]
  expect loads(loaded(0x10000) + loaded(0x50000)) == [0x10000, 0x50000]
}

test "knows the file by its inode, and by either its device or its path" {
  expect loads(loaded_maps(0x10000, "fe:01 77 /a/hard/link.so")) == [0x10000]
  expect loads(loaded_maps(0x10000, "00:2a 77 /lib/my store.so")) == [0x10000]
  expect loads(loaded_maps(0x10000, "00:2a 77 /another/disk.so")) == []
  expect loads(loaded_maps(0x10000, "fe:01 78 /lib/my store.so")) == []
}

test "notices a copy that has been replaced" {
  older = loaded_maps(0x10000, "fe:01 78 /lib/my store.so (deleted)")
  expect loads(older) == [] and has_older_copy(parse(older), file)
  expect not has_older_copy(parse(loaded(0x10000)), file)
}

test "a mapping that the loader didn't make isn't a load" {
  permissions = each("r--p", "rw-p", "rwxs", "r-xp")
  expect loads("10000-20000 {permissions} 0 fe:01 77 /lib/my store.so\n") == []
}

test "a load has to be whole" {
  lines = loaded(0x10000).lines()
  missing = each(0..4)
  expect loads((lines[..missing] + lines[missing + 1..]).join("\n")) == []
}
