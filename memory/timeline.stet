// The models that her plans have used, and since when. The app stores this list between plans.

import ./history { Day }
import ./model { Model }

pub data DatedModel { model: Model, from_day: Day }

// A list that has been brought up to date, so it has at least today's model.
pub type Timeline = List<DatedModel> where it.size > 0

// Returns the position of the first entry that's dated after today, or before the one ahead of it.
pub fn first_misdated(models: [DatedModel], today: Day) -> Size? {
  claim if result is some(at) {
    is_misdated(at, models, today)
  } else {
    (every at in 0..models.size { not is_misdated(at, models, today) }) and are_in_order(models)
  }

  for at, entry in models {
    if entry.from_day > today or (at > 0 and entry.from_day < models[at - 1].from_day) { return at }
  }

  none
}

pub fn up_to_date(models: [DatedModel], model: Model, today: Day) -> Timeline {
  claim carries_on(result, models, model, today)

  var timeline = copy models
  if models.last()?.model != model { timeline.push(DatedModel { model, from_day: today }) }
  timeline
}

// Every card asks this, so it's a binary search.
pub fn model_on(day: Day, models: Timeline) -> Model {
  claim if are_in_order(models) { identical(model_in_use(models, day), result) }

  models[max(0, models.partition_point(entry => entry.from_day <= day) - 1)].model
}

// The terms that the claims use.

pub spec fn is_misdated(at: Int, models: [DatedModel], today: Day) -> Bool {
  entry = models.get(at) else return false
  entry.from_day > today
    or (models.get(at - 1) is some(before) and entry.from_day < before.from_day)
}

pub spec fn are_in_order(models: [DatedModel]) -> Bool {
  every j in 0..models.size {
    every i in 0..j { models[i].from_day <= models[j].from_day }
  }
}

// No entry is lost or changed, and today's model is added unless it's the last one already.
pub spec fn carries_on(
  after: [DatedModel],
  before: [DatedModel],
  model: Model,
  today: Day,
) -> Bool {
  if before.last() is some(last) and last.model == model {
    identical(after, before)
  } else {
    identical(after, before + [DatedModel { model, from_day: today }])
  }
}

// The last entry that's dated on or before the day, or else the first. An empty list has none.
pub spec fn model_in_use(models: [DatedModel], day: Day) -> Model? {
  models.get(models.find_last_where(entry => entry.from_day <= day) else 0)?.model
}
