// Addresses, ranges of them, and the pages that they fall on.

// No Linux process has an address above this, even with five levels of page tables.
pub const address_limit = 1 << 56

pub type Address = Int where 0 <= it <= address_limit
pub type Alignment = Int where 1 <= it <= address_limit and it.is_power_of_two()
pub type PageSize = Int where 1 <= it <= address_limit

// The bytes from `start` up to `end`, which is the first one that's left out. It's never empty.
pub data Span { start: Address, end: Address } where start < end

// Returns none if there are no bytes, or they don't all have an address.
pub fn Span.sized(start: Int, size: Int) -> Span? {
  if not (0 <= start < address_limit and 0 < size <= address_limit - start) { return none }
  Span { start, end: start + size }
}

pub fn Span.size(self) -> Address { @end - @start }

pub fn Span.has(self, address: Int) -> Bool { @start <= address < @end }

pub fn Span.covers(self, other: Span) -> Bool { @start <= other.start and other.end <= @end }

pub fn Span.overlaps(self, other: Span) -> Bool { @start < other.end and other.start < @end }

// Pages are numbered from the one at address 0.
pub fn Span.first_page(self, page_size: PageSize) -> Address { @start / page_size }

pub fn Span.last_page(self, page_size: PageSize) -> Address { (@end - 1) / page_size }

pub fn Span.page_count(self, page_size: PageSize) -> Int {
  @last_page(page_size) - @first_page(page_size) + 1
}

test "a span that ends on a boundary doesn't touch the next page" {
  expect Span { start: 4095, end: 8192 }.first_page(4096) == 0
  expect Span { start: 4095, end: 8192 }.last_page(4096) == 1
  expect Span { start: 4096, end: 8193 }.last_page(4096) == 2
}

test "a span has bytes, and they all have addresses" {
  expect Span.sized(8, 4) == Span { start: 8, end: 12 }
  expect Span.sized(8, each(0, -1, address_limit, Int.max_value())) is none
}
