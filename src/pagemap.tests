import ./samples { Sample, entries }

test "each combination of flags that the kernel gives" {
  is_from_file = each(true, false)
  expect classify(0, is_from_file) == :untouched
  expect classify(0x0080_0000_0000_0000, is_from_file) == :untouched  // only soft-dirty
  expect classify(0x4400_0000_0000_0000, is_from_file) == :untouched  // a guard region
  expect classify(0xa000_0000_0000_1234, is_from_file) == :shared
  expect classify(0xa100_0000_0000_1234, is_from_file) == :shared  // nobody else maps it yet
  expect classify(0x6000_0000_0000_1234, is_from_file) == :shared  // it's being migrated
  expect classify(0x8180_0000_0000_1234, is_from_file) == :own_copy
  expect classify(0x4000_0000_0000_1234, is_from_file) == :in_swap
}

fn load_of(states: Str, base: Int = 0) -> Load {
  var load = Load { base }
  load.add_segment(Sample {}.library().segments[1], entries(states), 4096)
  load
}

test "a page with several owners is a forked copy only if it came from the file" {
  expect load_of("cs.ffc")
    == Load { base: 0, own_copies: Set.of([1, 6]), forked_copies: Set.of([4]), unclear_count: 1 }
}

fn pieces_of(states: Str, most_pages: Int) -> List<(Int, Int)> {
  pieces = comparable_pieces(Sample {}.library().segments[1], entries(states), 4096, most_pages)
  pieces.map(piece => (piece.start, piece.end))
}

test "only pages that are in RAM and aren't the file's are compared, even if they're shared" {
  expect pieces_of("sw.s.w", 9) == []
  expect pieces_of("cfsw.f", 9) == [(0x1f00, 0x3000), (0x6000, 0x7000)]
  expect pieces_of("cccffc", 4) == [(0x1f00, 0x5000), (0x5000, 0x7000)]
}

test "a copy that relatives share is counted once" {
  expect copies_by_owner([load_of("fc...."), load_of("fcf..."), load_of("......")])
    == [[2], [2], [], [1, 3]]
}

test "each family has its own forked copies" {
  loads = [load_of("f.....", 4096), load_of("ff....", 8192), load_of("f.f...", 4096)]
  expect copies_by_owner(loads) == [[], [], [], [1, 3], [1, 2]]
}

test "a load that has no relatives pays for its pages in swap as for any others" {
  expect copies_by_owner([load_of("cw...w", 4096), load_of("ww....", 8192)])
    == [[1, 2, 6], [1, 2], [], []]
}

test "a locked load's copies, and those that it shares with its own family, can't be saved" {
  locked = Load { ..load_of("fc.w..", 4096), is_locked: true }
  loads = [load_of("f.c...", 8192), load_of("f.....", 8192), locked, load_of("fcfw..", 4096)]
  expect unlocked_copies(loads) == [[3], [], [], [2], [1], [3]]
}

// What processes may do, with the four pages that come from the file. A `process` picks one of
// them.
type Page = Int where 0 <= it < 4

type Step =
  | start
  | fork(process: u8)
  | write(process: u8, page: Page)
  | swap_out(process: u8, page: Page)
  | swap_in(process: u8, page: Page)
  | exit(process: u8)

type Steps = List<Step> where it.size <= 40

// A frame is a page of memory that the kernel holds. A page that has none is the file's.
data Helper { base: Int, frames: [Int?; 4] = [none; 4], in_swap: [Bool; 4] = [false; 4] }

// Each helper that's started gets an address of its own, and each write a new frame. A frame goes
// to swap for all that have it, and comes back for one at a time.
fn helpers_after(steps: [Step]) -> List<Helper> {
  var helpers: List<Helper> = [Helper { base: -4096 }]
  for at, step in steps {
    match step {
      :start => helpers.push(Helper { base: at * 4096 })
      :fork(process) => helpers.push(helpers[Int(process) % helpers.size])
      :write(process, page) => {
        edit writer = helpers[Int(process) % helpers.size]
        writer.frames[page] = at
        writer.in_swap[page] = false
      }
      :swap_out(process, page) => {
        frame = helpers[Int(process) % helpers.size].frames[page] else continue
        for edit helper in helpers {
          if helper.frames[page] == frame { helper.in_swap[page] = true }
        }
      }
      :swap_in(process, page) => helpers[Int(process) % helpers.size].in_swap[page] = false
      :exit(process) => if helpers.size > 1 { _ = helpers.remove(Int(process) % helpers.size) }
    }
  }

  helpers
}

fn Helper.state(self, page: Int, helpers: [Helper]) -> Text {
  frame = @frames[page] else return "s"
  if @in_swap[page] { return "w" }

  users = helpers.count(other => other.frames[page] == frame and not other.in_swap[page])
  if users == 1 { "c" } else { "f" }
}

test "no more copies are counted than the kernel holds, and fewer only if the flags hide them" (
  steps: Steps,
) {
  helpers = helpers_after(steps)
  owners = copies_by_owner(helpers.map(helper => {
    load_of([0, 1, 2, 3].map(page => helper.state(page, helpers)).join("") + "..", helper.base)
  }))

  for page in 0..4 {
    held = Set.of(helpers.filter_map(helper => helper.frames[page])).size
    counted = owners.count(pages => pages.has(page + 1))
    expect counted <= held

    // Two of a family's copies have the same flags as one, if both are shared or either is in swap.
    holders = helpers.filter(helper => helper.frames[page] is not none)
    is_hidden = holders.any(one => holders.any(other => {
      states = one.state(page, helpers) + other.state(page, helpers)
      other.base == one.base
        and other.frames[page] != one.frames[page]
        and (states == "ff" or states.has('w'))
    }))

    expect counted >= Set.of(holders.map(helper => helper.base)).size
    expect counted == held or is_hidden
  }
}
