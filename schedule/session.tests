fn cards(ids: [CardId]) -> List<Card> { ids.map(id => Card { id }) }

test "due cards fill the rides in order, and new cards take the time that's left" {
  agenda = fill([25, 80], cards([1, 2, 3, 4]), [], cards([5, 6, 7]))
  expect agenda.sessions.map(session => session.reviews) == [cards([1, 2]), cards([3, 4])]
  expect agenda.sessions.map(session => session.new_cards) == [cards([]), cards([5, 6])]
  expect agenda.sessions.map(session => session.seconds) == [20, 80]
  expect agenda.waiting == []
}

test "a due card that waits keeps out a new one that would have fitted" {
  long = Card { id: 1, review_seconds: 61 }
  agenda = fill([60], [long, Card { id: 2 }], [], cards([3]))
  expect agenda.waiting == [long]
  expect agenda.sessions[0].reviews == cards([2]) and agenda.sessions[0].new_cards == []
}

test "a short new card doesn't jump ahead of a long one" {
  agenda = fill([60], [], [], [Card { id: 1, learning_seconds: 61 }, Card { id: 2 }])
  expect agenda.sessions[0].new_cards == []
}

expect fill([], cards([1]), [], cards([2])) == Agenda { sessions: [], waiting: cards([1]) }

test "any day keeps the rules" (ride_lengths: List<u8>, due_times: List<u8>, new_times: List<u8>) {
  rides = ride_lengths.map(seconds => Seconds(seconds))
  due = List.filled_by(due_times.size, id => Card { id, review_seconds: due_times[id] / 4 })
  offered = List.filled_by(new_times.size, at => Card {
    id: due.size + at,
    learning_seconds: new_times[at] / 4,
  })

  agenda = fill(rides, due, [], offered)

  var reviewed = List<Card>(), learned = List<Card>(), most_spare = -1
  for at, session in agenda.sessions {
    spare = rides[at]
      - session.reviews.sum(card => card.review_seconds)
      - session.new_cards.sum(card => card.learning_seconds)
    expect spare >= 0
    most_spare = max(most_spare, spare)
    reviewed.extend(session.reviews)
    learned.extend(session.new_cards)

    // No time is left that the next new card could have used.
    if agenda.waiting.is_empty() and offered.get(learned.size) is some(next) {
      expect next.learning_seconds > spare
    }
  }

  expect (reviewed + agenda.waiting).sorted_by(card => card.id) == due
  expect learned == offered[..learned.size]
  expect agenda.waiting.is_empty() or learned.is_empty()

  // Nor is any that a waiting card could have.
  expect agenda.waiting.all(card => card.review_seconds > most_spare)
}

test "early cards go in the first ride with room, after the due cards and before the new ones" {
  long = Card { id: 2, review_seconds: 20 }
  agenda = fill([25, 60], cards([1]), [long, Card { id: 3 }], cards([4, 5]))
  expect agenda.sessions.map(session => session.reviews) == [cards([1]), cards([])]
  expect agenda.sessions.map(session => session.early_reviews) == [cards([3]), [long]]
  expect agenda.sessions.map(session => session.new_cards) == [cards([]), cards([4])]
  expect agenda.sessions.map(session => session.seconds) == [20, 50]
}

test "an early card that fits nowhere doesn't wait, and only keeps out the new cards" {
  agenda = fill([60], [], [Card { id: 1, review_seconds: 61 }, Card { id: 2 }], cards([3]))
  expect agenda.waiting == []
  expect agenda.sessions[0].early_reviews == cards([2]) and agenda.sessions[0].new_cards == []
}

test "a due card that waits keeps out the early ones" {
  agenda = fill([60], [Card { id: 1, review_seconds: 61 }], cards([2]), [])
  expect agenda.sessions[0].early_reviews == []
}
