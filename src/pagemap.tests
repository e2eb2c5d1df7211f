import ./samples { Sample, entries }

test "each combination of flags that the kernel gives" {
  is_from_file = each(true, false)
  expect classify(0, is_from_file) == :untouched
  expect classify(0x0080_0000_0000_0000, is_from_file) == :untouched  // only soft-dirty
  expect classify(0x4400_0000_0000_0000, is_from_file) == :untouched  // a guard region
  expect classify(0xa000_0000_0000_1234, is_from_file) == :shared
  expect classify(0xa100_0000_0000_1234, is_from_file) == :shared  // nobody else maps it yet
  expect classify(0x6000_0000_0000_1234, is_from_file) == :shared  // it's being migrated
  expect classify(0x8180_0000_0000_1234, is_from_file) == :own_copy
  expect classify(0x4000_0000_0000_1234, is_from_file) == :own_copy  // in swap
}

fn load_of(states: Str) -> Load {
  var load = Load {}
  load.add_segment(Sample {}.library().segments[1], entries(states), 4096)
  load
}

test "a page with several owners is a forked copy only if it came from the file" {
  expect load_of("cs.ffc")
    == Load { own_copies: Set.of([1, 6]), forked_copies: Set.of([4]), unclear_count: 1 }
}

test "a copy that relatives share is counted once" {
  expect copies_by_owner([load_of("fc...."), load_of("fcf..."), load_of("......")])
    == [[2], [2], [], [1, 3]]
}
