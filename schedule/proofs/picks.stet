// Why a day's totals are those of its picks and those of the time that they leave.

part of picks

proof fn joining_adds_up(whole: [Session], front: [Session], rest: [Session], picks: [CardId]) {
  require whole.size == front.size == rest.size
  require every at, session in whole {
    session.reviews == rest[at].reviews
      and session.early_reviews == rest[at].early_reviews
      and session.new_cards == front[at].new_cards + rest[at].new_cards
      and unpicked(session.new_cards, picks) == rest[at].new_cards
  }

  decreases whole.size
  claim every id: CardId {
    times_reviewed(whole, id) == times_reviewed(rest, id)
      and times_early(whole, id) == times_early(rest, id)
      and times_new(whole, id) == times_new(front, id) + times_new(rest, id)
  }

  claim new_count(whole) == new_count(front) + new_count(rest)
  claim from_deck(whole, picks) == rest.flat_map(session => session.new_cards)
  claim every end in 0..whole.size + 1 {
    from_deck(whole[..end], picks).size == new_count(rest[..end])
  }

  last = whole.size - 1
  if last >= 0 {
    joining_adds_up(whole[..last], front[..last], rest[..last], picks)
  }
}
