import random

import ./entry { entry_of }
import ./session { Card, Seconds, fill }

test "a cut places the cards that going through them in order would" (
  size: u8,
  rides: List<u16>,
  shortest: u8,
  spread: u8,
  seed: u16,
) {
  var rng = random.new(seed)
  least = Int(shortest % 8)
  cards = List.filled_by(size, at => Card {
    id: 3 * at + rng.below(3),
    review_seconds: least + rng.below(Int(spread) + 1),
  })

  layout = Layout.of(768, 3, 262) else panic("these fit")
  var pile = cards.map(card => entry_of(layout.tag(card.id, card.review_seconds), 1.0))
  rng.shuffle(edit pile)

  lengths = rides.first_items(4).map(ride => Seconds(ride % 2_000))
  agenda = fill(lengths, cards, [], [])
  var cut = Cut(layout, 768, u32(least)), done = List<Entry>()
  times =
    List.filled_by(768, id => cards.first_where(card => card.id == id)?.review_seconds else absent)
  cut.start(pile, [], [], proof_only(times))
  for at, length in lengths {
    expect cut.fill(u32(length)) == length - agenda.sessions[at].seconds
  }

  cut.split(edit pile, edit done)
  expect ids(pile, layout) == agenda.waiting.map(card => card.id)
  expect ids(done, layout)
    == agenda.sessions.flat_map(session => session.reviews.map(card => card.id)).sorted()
}

fn ids(pile: [Entry], layout: Layout) -> List<Int> {
  pile.map(entry => Int(layout.card(tag_of(entry)))).sorted()
}

test "a pile's two parts take their turns together, without the cards that were dropped" {
  layout = Layout.of(6, 3, 10) else panic("these fit")
  cards = List.filled_by(6, card => entry_of(layout.tag(card, 10), 1.0))
  var cut = Cut(layout, 6, 10)
  cut.start(
    [cards[4], cards[1]],
    [cards[5], cards[0], cards[2], cards[3]],
    [0, 1, 0, 0],
    proof_only([absent, 10, 10, 10, 10, 10]),
  )
  expect cut.fill(35) == 5
  expect [0, 1, 2, 4, 5].map(at => cut.is_placed(at)) == [false, true, false, true, true]
}
