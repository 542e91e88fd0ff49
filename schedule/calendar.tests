import ../memory/model { Stability, interval }

// A future only shows a stability by the day that the card comes back, which hides the ceiling.
test "each lane's new stability is the model's, bit for bit" (
  model: Model,
  stability: Stability,
  late: u16,
) {
  before = each(stability, min_stability, max_stability)
  layout = Layout.of(lanes, 1, 0) else panic("these fit")
  row = List.filled_by(lanes, card => entry_of(layout.tag(card, 0), before))
  gap = F32(interval(before) + late)
  outcomes = [model.next_stability(before, gap, true), model.next_stability(before, gap, false)]
  after =
    review_row(row, Learner { model, first_recall: 0.5, layout }, seed_of(0), late, proof_only(0))
  expect after.all(lane => outcomes.has(lane))
}
