test "reads each field of a line" {
  text = "7f00-8f00 rw-p 00002000 103:1ab 3262    /a b (deleted)\n9000-a000 r-xs 0 00:00 0 \n"
    + "ffffffffff600000-ffffffffff601000 --xp 00000000 00:00 0    [vsyscall]\n"
  [named, anonymous] = parse(text) else panic("there are two")
  expect named == Mapping {
    span: Span { start: 0x7f00, end: 0x8f00 },
    is_writable: true,
    is_executable: false,
    is_private: true,
    file_offset: 0x2000,
    device: 0x1103ab,
    inode: 3262,
    path: "/a b (deleted)",
  }

  expect anonymous.is_executable and not anonymous.is_private and anonymous.path == ""
  expect parse(each("7f00", "8-7 rw-p 0 0:0 0", "7-8 rw 0 0:0 0")) fails BadLine { .. }
}
