test "recall is 90% after as many days as the stability, and half after nine times that" {
  expect chances(20.0, 20.0).recall.is_near(0.9, 1e-6)
  expect chances(20.0, 20.0).lapse.is_near(0.1, 1e-6)
  expect chances(20.0, 180.0).recall.is_near(0.5, 1e-6)
}

test "neither outcome is ever impossible or certain" {
  odds = chances(each(min_stability, max_stability), each(F32(1), F32(1 << 32)))
  expect 1e-10 < odds.recall < 1.0 and 1e-10 < odds.lapse <= 1.0
}

test "a typical learner's card" {
  model = Model {}
  expect model.first_stability(true) == 4.0 and model.first_stability(false) == 1.0
  expect model.next_stability(4.0, 4.0, true).is_near(10.0, 1e-5)
  expect model.next_stability(100.0, 100.0, false).is_near(7.0, 1e-5)
}

test "a success never weakens a card, and a lapse never strengthens it" (
  model: Model,
  stability: Stability,
  gap: u32,
) {
  expect model.next_stability(stability, F32(gap), true) >= stability
  expect model.next_stability(stability, F32(gap), false) <= stability
}

test interval {
  0.125    => 1
  2.4      => 2
  2.5      => 3
  36_500.0 => 36_500
}
