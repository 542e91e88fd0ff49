// All that the fast simulation knows about a card, in one word, so that nothing is looked up.

part proofs/entry

import ./meaning { Mark }

// A tag in the high half, and the card's stability in the low half. Its last review isn't stored,
// since that was one interval before the day that it's filed under.
pub type Entry = u64

// From the top: the card's position in the deck, how many simulated reviews it has had, and how
// long one takes. So tags sort in the deck's order.
pub type Tag = u32

pub inline fn entry_of(tag: Tag, stability: F32) -> Entry {
  claim tag_of(result) == tag and identical(stability_of(result), stability)

  (u64(tag) << 32) | u64(stability.bits())
}

pub inline fn tag_of(entry: Entry) -> Tag { Tag(entry >> 32) }
pub inline fn stability_of(entry: Entry) -> F32 { F32.from_bits(u32(entry & 0xffff_ffff)) }

pub type Shift = Int where 0 <= it < 32

// Where a tag's fields start.
pub data Layout { count_shift: Shift, card_shift: Shift } where count_shift <= card_shift

// Returns none if the three fields don't fit in a tag.
pub fn Layout.of(deck_size: Size, most_reviews: Size, longest_seconds: Size) -> Layout? {
  claim if result is some(layout) {
    deck_size <= layout.max_cards()
      and most_reviews <= layout.max_reviews()
      and longest_seconds <= layout.max_seconds()
  }

  count_shift = try Shift.of(u64(longest_seconds).bit_width())
  card_shift = try Shift.of(count_shift + u64(most_reviews).bit_width())
  if deck_size > 1 << (32 - card_shift) { return none }
  Layout { count_shift, card_shift }
}

// The tag of a card that has had no simulated review.
pub inline fn Layout.tag(self, card: Int, seconds: Int) -> Tag {
  proved require 0 <= card < @max_cards() and 0 <= seconds <= @max_seconds()
  claim @card_in(result) == card and @reviews_in(result) == 0 and @seconds_in(result) == seconds

  proof new_tag(self, u32(card), u32(seconds))
  Tag((card << @card_shift) + seconds)
}

pub inline fn Layout.card(self, tag: Tag) -> u32 {
  claim result == @card_in(tag)

  tag >> @card_shift
}

pub inline fn Layout.seconds(self, tag: Tag) -> u32 {
  claim result == @seconds_in(tag)

  tag & ((u32(1) << @count_shift) - 1)
}

// What a review adds to a tag.
pub inline fn Layout.one_review(self) -> Tag { Tag(1) << @count_shift }
