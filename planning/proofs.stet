// Why a plan that's made from her standings keeps the rules, which speak of her log. This is only
// for proofs.

part of forecaster

// The cards that are reviewed or waiting are just the due ones, and the new cards are unseen ones.
spec fn Plan.has_the_due_cards(self, current: Progress) -> Bool {
  every id: CardId {
    times_reviewed(@sessions, id) + times_in(@waiting, id) == current.times_due(id)
      and times_new(@sessions, id) <= current.times_unseen(id)
  }
}

spec fn Plan.has_the_picks(self, current: Progress, picks: [CardId]) -> Bool {
  every id: CardId {
    if picks.has(id) {
      times_new(@sessions, id) + times_in(@left_out_picks, id) == current.times_unseen(id)
    } else {
      times_in(@left_out_picks, id) == 0
    }
  }
}

spec fn has_no_repeats(current: Progress, deck: [Card]) -> Bool {
  every id: CardId {
    current.times_due(id) + current.times_unseen(id) <= min(1, times_in(deck, id))
  }
}

spec fn reads_the_log(current: Progress, deck: [Card], reviews: [Review], today: Day) -> Bool {
  current.unseen_cards() == unseen_in(deck, reviews)
    and (every card in deck {
      current.times_due(card.id) == Int(is_due(card.id, reviews, current.models, today))
    })
    and (every card in deck {
      if is_seen_on(today, card.id, reviews) {
        current.times_due(card.id) + current.times_unseen(card.id) == 0
      }
    })
    and every card in deck {
      current.times_unseen(card.id) == Int(not is_seen(card.id, reviews))
    }
}

proof fn trails_are_the_seen_cards(past: History, reviews: [Review]) {
  require past.follows(reviews)
  claim every id: CardId { (past.trail_of(id) is none) == not is_seen(id, reviews) }
}

proof fn new_cards_have_no_steps(past: History, reviews: [Review], day: Day) {
  require past.follows(reviews)
  claim every trail in past.trails {
    (trail.start == trail.end and trail.last_day == day)
      == every review in reviews { review.card != trail.card or review.day == day }
  }
}

proof fn standings_decide(current: Progress, deck: [Card], reviews: [Review]) {
  require current.cards() == deck, has_no_repeats(current, deck), current.follows(reviews)
  claim reads_the_log(current, deck, reviews, current.today)
  claim every away: Absences {
    current.wanted_cards(away) == wanted_in(deck, reviews, current.models, current.today, away)
  }

  claim every standing in current.standings {
    (standing.memory is none) == not is_seen(standing.card.id, reviews)
  }

  prove every standing in current.standings {
    if is_seen_on(current.today, standing.card.id, reviews) {
      standing.memory is some(memory) and memory.last_day >= current.today
    }
  }

  prove every at, card in deck {
    current.standings[at].card == card
      and current.times_due(card.id) == Int(is_due(card.id, reviews, current.models, current.today))
  }
}

// What a plan does by her standings, it does by the log that they came from.
proof fn log_decides(
  made: Plan,
  current: Progress,
  deck: [Card],
  reviews: [Review],
  away: Absences,
  picks: [CardId],
) {
  spec today = current.today
  spec wanted = current.wanted_cards(away)

  require reads_the_log(current, deck, reviews, today), identical(made.models, current.models)
  require wanted == wanted_in(deck, reviews, current.models, today, away)
  require made.has_the_due_cards(current), made.reviews_the_wanted_cards_early(wanted)
  require made.has_the_picks(current, picks), are_among(made.left_out_picks, deck)

  claim made.lists_just_the_due_cards(deck, reviews, today)
  claim made.lists_no_card_seen_today(deck, reviews, today)
  claim made.loses_no_pick(deck, reviews, picks)
  claim made.is_never_too_early(reviews, today)
}
