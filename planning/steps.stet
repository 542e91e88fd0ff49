// The steps that make a plan, for both `plan` and `plan_with`.

part of forecaster

import ../schedule/absences { Absences }
import ../schedule/late_returns { breaks_beyond }
import ../schedule/pace { forecast_with_breaks, outlook }
import ../schedule/picks { place_picks }
import ../schedule/progress { Progress, memory_is_the_logs }

// Fits a model if none is given.
fn make_plan(
  fitted: Model?,
  deck: [Card],
  reviews: [Review],
  today: Day,
  rides: Rides,
  options: Options,
  models: [DatedModel],
  breaks: [Break],
  picks: [CardId],
) -> Plan fails Problem {
  claim if succeeds { identical(result.model, fitted else fit(reviews)) }
  claim if succeeds {
    result.keeps_its_promises(deck, reviews, today, rides, options, models, breaks, picks)
  }

  claim if succeeds {
    result.is_worked_out_from(deck, reviews, today, rides, options, models, breaks, picks)
  }

  claim if succeeds { has_no_problem(deck, reviews, today, rides, models, breaks) }
  claim if fails problem { problem.is_in(deck, reviews, today, rides, models, breaks) }

  current = progress_of(fitted, deck, reviews, today, rides, models, breaks)
  made = plan_from(current, deck, rides, options, breaks, picks)
  spec away = Absences(breaks, today, rides)
  proof log_decides(made, current, deck, reviews, away, picks)
  made
}

// Where she stands with each card. The history is freed here, before the simulation needs memory.
fn progress_of(
  fitted: Model?,
  deck: [Card],
  reviews: [Review],
  today: Day,
  rides: Rides,
  models: [DatedModel],
  breaks: [Break],
) -> Progress fails Problem {
  claim if succeeds { result.cards() == deck and has_no_repeats(result, deck) }
  claim if succeeds {
    identical(result, Progress(deck, history_of(reviews), result.model, today, models))
  }

  claim if succeeds {
    result.today == today and reads_the_log(result, deck, reviews, today)
  }

  claim if succeeds {
    every away: Absences {
      result.wanted_cards(away) == wanted_in(deck, reviews, result.models, today, away)
    }
  }

  claim if succeeds { result.started_today == started_on(today, reviews) }
  claim if succeeds { identical(result.model, fitted else fit(reviews)) }
  claim if succeeds { carries_on(result.models, models, result.model, today) }
  claim if succeeds { has_no_problem(deck, reviews, today, rides, models, breaks) }
  claim if fails problem { problem.is_in(deck, reviews, today, rides, models, breaks) }

  past = history_unless_refused(deck, reviews, today, rides, models, breaks)
  current = Progress(deck, past, fitted else best_standard(past), today, models)
  proof memory_is_the_logs(past, reviews, current.models)
  proof standings_decide(current, deck, reviews)

  // Without this, only a long search proves which cards she started today.
  proof new_cards_have_no_steps(past, reviews, today)
  current
}

// Picks the pace, and then fills today's rides.
fn plan_from(
  current: Progress,
  deck: [Card],
  rides: Rides,
  options: Options,
  breaks: [Break],
  picks: [CardId],
) -> Plan {
  spec absent = Absences(breaks, current.today, rides)
  spec wanted = current.wanted_cards(absent)
  spec unseen = current.unseen_cards()

  proved require current.cards() == deck and every id: CardId { times_in(deck, id) <= 1 }
  proved require every at in 0..breaks.size { not is_backward(at, breaks) }

  claim result.fits_the_rides(rides)
  claim result.lists_only_cards_of(deck) and result.lists_no_card_twice(deck)
  claim result.lets_no_card_wait_if_there_is_room() and result.starts_no_card_while_one_waits()
  claim result.has_the_due_cards(current) and result.reviews_the_wanted_cards_early(wanted)
  claim result.has_the_picks(current, picks) and are_among(result.left_out_picks, deck)
  claim result.starts_the_next_new_cards(unseen, current.started_today, wanted, picks)
  claim result.starts_no_more_than_the_pace(current.started_today)
  claim result.places_the_picks(current, rides, picks)
  claim result.places_the_due_cards(current, rides, picks)
  claim result.gives_picks_no_time_while_a_card_waits(current, rides, picks)

  claim result.paces_without_breaks_or_picks(current, rides, options)
  claim result.outlook.keeps_to_the_limits(options, rides)
  claim result.outlook.is_the_fastest(options, rides, unseen.size + current.started_today)
  claim result.has_its_forecasts(current, rides, options, absent)
  claim result.warns_of_late_returns(breaks, current.today, rides, options)
  claim identical(result.model, current.model) and identical(result.models, current.models)

  ahead = outlook(current, rides, options)
  away = Absences(breaks, current.today, rides)
  (due, quota) = (current.due(), current.quota_today(ahead.pace))
  (picked, early) = (current.picked(picks), current.wanted_early(away))
  picking = place_picks(rides.today, picked, quota, due)
  offered = current.offered(quota - picking.count, picks)
  agenda = picking.fill_rest(due, early, offered, proof_only(picks))
  prove every session in picking.sessions { are_among(session.new_cards, deck) }
  prove every session in agenda.sessions { are_among(session.new_cards, deck) }
  prove every session in agenda.sessions {
    are_among(session.reviews, deck) and are_among(session.early_reviews, deck)
  }

  prove every session in agenda.sessions {
    are_among(session.early_reviews, current.wanted_cards(away))
  }

  prove every id: CardId { 0 <= times_new(picking.sessions, id) }
  Plan {
    sessions: agenda.sessions,
    waiting: agenda.waiting,
    left_out_picks: picking.left_out,
    forecast_with_breaks: forecast_with_breaks(ahead, current, rides, options, away),
    breaks_beyond_forecast: breaks_beyond(options.days, breaks, current.today, rides, away),
    outlook: ahead,
    model: current.model,
    models: current.models,
  }
}
