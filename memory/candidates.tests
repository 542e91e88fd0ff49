// So a model never wins by a number that the reviews say nothing about, unless that's typical.
test "making any one number typical raises a model's weight" {
  candidates = standard_candidates()
  weights = Map.of(candidates, candidate => (key_of(candidate.model), candidate.weight))
  usual = Model {}
  for Candidate { model, weight } in candidates {
    for nearer in [
      Model { ..model, known_stability: usual.known_stability },
      Model { ..model, unknown_stability: usual.unknown_stability },
      Model { ..model, growth: usual.growth },
      Model { ..model, lapse_factor: usual.lapse_factor },
    ] {
      expect nearer == model or (weights.get(key_of(nearer)) else 0.0) > weight
    }
  }
}

fn key_of(model: Model) -> List<u32> {
  [model.known_stability, model.unknown_stability, model.growth, model.lapse_factor].map(
    number => number.bits()
  )
}
