// A card's id is its time, for learning and for review.
fn cards(times: [Seconds]) -> List<Card> {
  times.map(time => Card { id: time, review_seconds: time, learning_seconds: time })
}

// Each ride's picks, and then those that were left out.
fn placed(rides: [Seconds], picked: [Seconds], due: [Seconds] = [], quota: Size = 9) -> Text {
  picking = place_picks(rides, cards(picked), quota, cards(due))
  in_rides = picking.sessions.map(session => session.new_cards.map(card => card.id))
  "{in_rides} {picking.left_out.map(card => card.id)}"
}

test "each pick goes in the first ride with room, even after one that fits nowhere" {
  expect placed([40, 60], [50, 70, 30, 10, 20]) == "[[30, 10], [50]] [70, 20]"
  expect placed([], [30]) == "[] [30]"
}

test "only the picks that go in use up the quota" {
  expect placed([60], [70, 10, 20, 5], quota: 2) == "[[10, 20]] [70, 5]"
  expect placed([60], [0], quota: 0) == "[[]] [0]"
}

test "a pick pushes a due card to a later ride" {
  expect placed([40, 40], [30], due: [20]) == "[[30], []] []"
}

test "a pick never leaves a due card waiting" {
  expect placed([35], [30], due: [10]) == "[[]] [30]"
  expect placed([60], [30, 29, 20], due: [10]) == "[[30, 20]] [29]"
  expect placed([60, 40], [30, 10], due: [50]) == "[[10], [30]] []"
}

test "no pick goes in while a due card waits anyway" {
  expect placed([60], [30, 0], due: [61]) == "[[]] [30, 0]"
}

test "picks keep their first choice if the due cards fit after them all, though not after one" {
  rides: List<Seconds> = [80, 110, 80]
  due: List<Seconds> = [50, 80, 50, 40]
  expect placed(rides, [30], due) == "[[], [], []] [30]"
  expect placed(rides, [30, 10], due) == "[[30, 10], [], []] []"
}

test "a time that had no place is tried again once another pick has gone in" {
  // These due cards only fit if the first ride has 40 to 49 seconds left.
  expect placed([80, 110, 80], [5, 35, 5, 80], due: [50, 80, 50, 40]) == "[[35, 5], [], []] [5, 80]"
}

test "the other cards fill the time that's left, and a session lists its picks first" {
  picking = place_picks([50, 100], cards([30, 25]), 9, cards([15]))
  agenda = picking.fill_rest(cards([15]), cards([10]), cards([5, 40, 41]), proof_only([30, 25]))
  expect agenda.sessions.map(session => session.reviews) == [cards([15]), cards([])]
  expect agenda.sessions.map(session => session.early_reviews) == [cards([]), cards([10])]
  expect agenda.sessions.map(session => session.new_cards) == [cards([30, 5]), cards([25, 40])]
  expect agenda.sessions.map(session => (session.seconds, session.ride_seconds))
    == [(50, 50), (75, 100)]
}
