// Gives blocks new addresses. In whatever order they're placed, the layout is a valid one.
import ./spans { Address, Alignment, Span, address_limit }

// What a block asks of its place. It has to start `offset` bytes past a multiple of `alignment`.
pub data Need { size: Size, alignment: Alignment, offset: Size = 0 }
  where size > 0 and offset < alignment

// Returns the first address that suits the block, from `lowest` on.
fn Need.first_start(self, lowest: Address) -> Int {
  claim lowest <= result < lowest + @alignment and result % @alignment == @offset

  lowest + (@offset - lowest).floor_mod(@alignment)
}

pub data TooLarge {}

pub spec fn fits(span: Span, need: Need) -> Bool {
  span.end - span.start == need.size and span.start % need.alignment == need.offset
}

pub spec fn are_apart(a: Span, b: Span) -> Bool { a.end <= b.start or b.end <= a.start }

// `places` has an entry for each need, and all that's been placed is below `end`.
pub type Layout { pub readonly needs: List<Need>, places: List<Span?>, pub readonly end: Address }
  claim @places.size == @needs.size
  claim every at, place in @places {
    if place is some(span) { fits(span, @needs[at]) and span.end <= @end }
  }
  claim every i, first in @places {
    every j, second in @places {
      if i != j and first is some(a) and second is some(b) { are_apart(a, b) }
    }
  }

pub fn Layout.new(take needs: List<Need>) -> Layout {
  places = List<Span?>.filled(needs.size, none)
  Layout { needs, places, end: 0 }
}

// Leaves a gap, if it takes one for the next block to start no lower than this.
pub fn Layout.skip_to(edit self, address: Int) {
  if address > @end { @end = Address.of(address) else fail TooLarge {} }
}

// Puts the block at the first address after all the others that suits it.
pub fn Layout.place(edit self, block: Size) {
  require block < @needs.size
  claim fails == (@needs[block].first_start(old @end) + @needs[block].size > address_limit)

  need = @needs[block]
  span = Span.sized(need.first_start(@end), need.size) else fail TooLarge {}
  @places[block] = span
  @end = span.end
}

// Returns each block's place.
pub fn Layout.finish(self) -> List<Span> {
  claim result.size == @needs.size
  claim every at, span in result { fits(span, @needs[at]) }
  claim every i, a in result {
    every j, b in result {
      if i != j { are_apart(a, b) }
    }
  }

  @places.map(place => place else panic("every block has been placed"))
}

test "each block goes at the next address that suits it" {
  var layout = Layout.new([Need { size: 3, alignment: 1 }, Need { size: 8, alignment: 8 }])
  layout.skip_to(17)
  layout.place(1)
  layout.skip_to(0)
  layout.place(0)
  expect layout.finish() == [Span { start: 32, end: 35 }, Span { start: 24, end: 32 }]
}

test "a block can ask to start partway between two multiples" {
  var layout = Layout.new([Need { size: 1, alignment: 8, offset: 3 }])
  layout.skip_to(each(4..=11))
  layout.place(0)
  expect layout.finish() == [Span { start: 11, end: 12 }]
}

test "a layout can't run past the last address" {
  var layout = Layout.new([Need { size: 1, alignment: address_limit }])
  layout.skip_to(1)
  expect layout.place(0) fails TooLarge {}
}
