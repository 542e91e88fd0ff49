// What an entry's bits stand for.

part of entry

pub spec fn Layout.max_cards(self) -> Int { 1 << (32 - @card_shift) }
pub spec fn Layout.max_reviews(self) -> Int { (1 << (@card_shift - @count_shift)) - 1 }
pub spec fn Layout.max_seconds(self) -> Int { (1 << @count_shift) - 1 }

pub spec fn Layout.card_in(self, tag: Tag) -> u32 {
  opaque
  tag >> @card_shift
}

pub spec fn Layout.reviews_in(self, tag: Tag) -> u32 {
  opaque
  (tag & ((u32(1) << @card_shift) -% 1)) >> @count_shift
}

pub spec fn Layout.seconds_in(self, tag: Tag) -> u32 {
  opaque
  tag & ((u32(1) << @count_shift) -% 1)
}

pub spec fn Layout.card_of(self, entry: Entry) -> Int { @card_in(tag_of(entry)) }

// The entry says what its card's mark does, apart from the day, which its pile gives.
pub spec fn Layout.is_entry(self, entry: Entry, marks: [Mark]) -> Bool {
  card = @card_of(entry)
  card < marks.size
    and @reviews_in(tag_of(entry)) == marks[card].reviews
    and @seconds_in(tag_of(entry)) == marks[card].seconds
    and identical(stability_of(entry), marks[card].stability)
}

pub spec fn Layout.are_entries(self, pile: [Entry], marks: [Mark]) -> Bool {
  every entry in pile { @is_entry(entry, marks) }
}

pub spec fn Layout.times_in(self, pile: [Entry], card: Int) -> Int {
  pile.count(entry => @card_of(entry) == card)
}

pub spec fn Layout.seconds_of(self, pile: [Entry]) -> Int {
  pile.sum(entry => Int(@seconds_in(tag_of(entry))))
}

proof fn new_tag(layout: Layout, card: u32, seconds: u32) {
  require card < layout.max_cards(), seconds <= layout.max_seconds()

  spec tag = (Int(card) << layout.card_shift) + seconds
  claim tag <= Tag.max_value()
    and layout.card_in(Tag(tag)) == card
    and layout.reviews_in(Tag(tag)) == 0
    and layout.seconds_in(Tag(tag)) == seconds by bits
}

// A review only changes the count, while that has room.
pub proof fn count_review(layout: Layout, tag: Tag) {
  require layout.reviews_in(tag) < layout.max_reviews()

  spec next = tag +% layout.one_review()
  claim tag + layout.one_review() == next and tag < Tag.max_value() by bits
  claim layout.card_in(next) == layout.card_in(tag)
    and layout.seconds_in(next) == layout.seconds_in(tag) by bits
  claim layout.reviews_in(next) == layout.reviews_in(tag) + 1 by bits
}

// The fields can be read without taking the tag out first.
pub proof fn fields_of(layout: Layout, entry: Entry) {
  claim entry >> (32 + layout.card_shift) == layout.card_in(tag_of(entry)) by bits
  claim (entry & ((u64(1) << (32 + layout.card_shift)) - 1)) >> (32 + layout.count_shift)
    == layout.reviews_in(tag_of(entry)) by bits
}

// A card that's in a pile at most once isn't at two places in it.
pub proof fn no_card_twice(layout: Layout, pile: [Entry]) {
  require every card: Int { layout.times_in(pile, card) <= 1 }
  claim every j in 0..pile.size {
    every i in 0..j { layout.card_of(pile[i]) != layout.card_of(pile[j]) }
  } by {
    card = layout.card_of(pile[j])
    prove layout.times_in(pile, card)
      == layout.times_in(pile[..j], card) + layout.times_in(pile[j..], card)
  }
}
