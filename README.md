# forecaster

A Stet package that plans flashcard sessions for a commute. Give it a deck, the learner's past
reviews and the lengths of her rides. It fits a forgetting model to the reviews, simulates the next
four months at each rate of adding new cards, and returns today's list and a pace that she can keep.
It has no state and reads no clock or file, so the same input always gives the same plan.

## Using it

Add it with `stet add PATH/TO/THIS/FOLDER study/forecaster`. Your app's first `stet release` takes a
few minutes, since it proves much of the package again.

```stet
import study/forecaster { Break, Card, DatedModel, Review, Rides }

fn main() {
  // By default a review takes 10 seconds, and a new card 30.
  deck = List.filled_by(500, id => Card { id })

  // A day is any count of days in her own calendar.
  reviews = [
    Review { card: 0, day: 100, recalled: true },
    Review { card: 1, day: 100, recalled: false },
  ]

  // Rides are in seconds. The timetable starts tomorrow and repeats, so today is a Thursday.
  rides = Rides { today: [300, 240], timetable: [[300, 240], [], [], [300], [300], [300], [300, 240]] }

  // Store this list with her reviews, and pass it to each plan. It's only empty the first time.
  var models = List<DatedModel>()

  // She has no rides from the first of these days to the last.
  breaks = [Break { first_day: 112, last_day: 123 }]

  // She needs these two cards today, though they're far down the deck.
  picks = [412, 377]

  plan = forecaster.plan(deck, reviews, 101, rides, models: models, breaks: breaks, picks: picks)
  models = plan.models

  for session in plan.sessions {
    // Show and log an early review like any other.
    cards = session.reviews + session.early_reviews
    Console.print("review {cards.map(card => card.id)}, learn {session.new_cards.size}")
  }

  for card in plan.left_out_picks { Console.print("card {card.id} has no place today") }
  Console.print("{plan.waiting.size} wait, and the pace is {plan.outlook.pace} new cards a day")
}
```

| Call | What it does |
|-|-|
| `plan(deck, reviews, today, rides, options, models, breaks, picks)` | Returns a session for each of today's rides, the due cards that have to wait, the picks that were left out, the pace with its forecasts, a forecast with her breaks, the breaks that are beyond it, today's model, and the list of models to pass next time. |
| `plan_with(model, deck, …)` | The same, with a model that you already have. |
| `fit(reviews)` | Returns the best of the 4,096 `standard_candidates()`. |
| `fit_among(reviews, candidates)` | Returns the best of your own. |

`options`, `models`, `breaks` and `picks` can be left out. Without `models`, every card uses today's
model, so a new fit can make days of work fall due at once.

Planning fails with a `Problem` if a card is in the deck twice, a review is dated after today, a card
takes longer than every ride in the timetable, a date in `models` is after today or earlier than
the one before it, or a break ends before it starts.

| Option | Default | Meaning |
|-|-|-|
| `days` | 120 | How far ahead to simulate |
| `trials` | 8 | How many runs of luck to average |
| `max_pace` | 50 | The most new cards a day to consider |
| `backlog_limit_seconds` | Half of her longest day's riding, or 300 if that's more | The most work that may be left over after a day that counts |

[demo/main.stet](demo/main.stet) follows a commuter for ten weeks, up to a holiday. Run it with
`stet build demo/main.stet -o tmp/demo && tmp/demo`.

## How it decides

**The model.** A card has a stability S, and t days after a review the chance of recall is
R = 1 / (1 + t / 9S). It's due after S days, when R is 90%. Four numbers describe a learner:

- A card's first review sets S to `known_stability` if she got it right, or else `unknown_stability`.
- A success multiplies S by 1 + 10 × `growth` × (1 − R).
- A lapse lowers S to `lapse_factor` × √S.

S stays between an eighth of a day and a century.

**The log** can be in any order. A review has no time of day, so a card's reviews on one day count as
one review. It's a lapse if any of them is, and otherwise a success. So a second look that she gets
right doesn't undo a lapse, and a success followed by a lapse on the same day counts as a lapse. That
includes the card's first day, and goes for fitting and planning alike.

**The fit** replays every card under every candidate, one to a SIMD lane. It picks the one that made
her actual successes and lapses likeliest. Candidates are weighted toward a typical learner, which
matters only while the history is short.

**The list of models** says from which day each was in use. Today's is added, dated today, unless it's
the last one there. Each card's stability and due day come from all of its reviews, replayed under the
model of its last review's day: the last entry dated on or before it, or else the first. A forecast
starts from those, and uses today's model for each simulated review.

So a card's first review after a change of model has its whole past replayed under the new one. A
success can then shorten its interval, and a lapse can lengthen it. If she knew a card at first, and
`known_stability` goes from 12 to 1 and `growth` from 1.5 to 0.4, a success takes it from 12 days to 3.

**The pace** is the most new cards to add in a day. Paces are tried from 0 up, until the expected
backlog after a day that counts is over the limit, or she'd start no new card, or she'd fall short of
the pace on most days that she starts some. The one before that is chosen. A forecast starts tomorrow,
and a day that finishes the deck isn't short, so near the deck's end the pace can be more than her
rides hold. If even 0 is over the limit, the pace is 0, and its forecast shows how the backlog drains.
It's also 0 if no day in the forecast counts. A tight limit or very long cards can still give a pace
of 0, even to a beginner, who then gets no cards at all.

**One busy day, weeks ahead, can make the pace 0 until then,** unless the app raises
`backlog_limit_seconds`. If she marks hundreds of cards as known on one day, they fall due together, and
that day can be over the limit at any pace. Until it's past, she gets no new cards or picks, even if her
rides are empty.

**A day counts** if its rides add up to at least half of her usual day. That's the middle one when the
timetable's riding days are sorted by total time, or the longer of the middle two. Only days that count
are held to the limit, or give a forecast its peak. She still studies on the others, and can fall short
of the pace on them.

**Today's list** starts with any picks. Then it takes the due cards, longest overdue first, and puts
each in the first ride with room. If they all have a place, any early reviews go next. If those all
have one too, the deck's new cards take the time that's left. She meets them in the deck's order, so
each ride carries on where the one before it stopped.

**One long new card can hold back the deck for weeks,** unless the app moves it further down. The cards
after it wait until a ride has time left for it, whatever the pace is, and the plan doesn't name it.

**Picks** are the ids of cards that she wants to learn today, on the way in if they fit.

- A pick is ignored if it isn't in the deck, if she has ever reviewed it, or if it repeats an earlier
  one. So the app can pass the same list all day.
- In the order given, each goes in the first ride with room for its learning time, at the front of that
  session's `new_cards`. One that fits nowhere is left out, and later ones may still go in.
- Those that go in count against today's pace, like the cards that she has already started today. Once
  that's used up, the rest are left out.
- **A pick never makes a due card wait,** though it can push one to a later ride. If the picks' first
  choice would leave a due card waiting, they're placed again. This time each goes in the first ride
  where the due cards all still have a place, or else is left out. So she gets none while she's behind.
- A pick can take an early review's time, and an early review that's left out holds back no pick.
- The deck's new cards skip every pick, even one that was left out.
- `left_out_picks` has the cards that were left out, in the order given, and none that was ignored.

The pace, all forecasts and the refusals are as if she had picked nothing.

**Breaks** are how she says that she'll be away, so leave holidays out of the timetable. They can be in
any order, overlap, or be in the past. From tomorrow on, she has no rides on their days.

- A *time away* is a whole run of days after today with no riding that includes a day of a break. So it
  takes in the weekends on either side. If the timetable has no riding, it never ends.
- Its *run-up* is the days just before it, as many as it lasts. A day can be in several run-ups.
- In a run-up, a card is wanted early if it falls due during that time away, and at least half of its
  interval has passed.
- Those cards go in `early_reviews`, soonest due first and then in the deck's order, each in the first
  ride with room. One that fits nowhere is left out, and isn't listed as waiting.

The pace, its forecasts, the backlog limit and the refusal of long cards go by the timetable alone.
`forecast_with_breaks` shows what she'll come back to. It's the chosen pace's forecast again, with her
breaks and early reviews. Its peak is over the days that count and aren't in a break, and may be over
the limit. For a beginner with 40 minutes each weekday and two weeks off, early reviews take that peak
from 6,627 seconds to 1,803.

**The peak leaves out her return from a break that's in `breaks_beyond_forecast`,** so tell her about
those. Such a break ends after today, and the forecast has no later day that counts and isn't in a
break. They're listed as given, in the order given, repeats included. A longer forecast shows her
return, if her timetable has any riding. For a beginner with 20 minutes each weekday, a break on days 35
to 123 is listed, and the peak is only 155 seconds. With `days` at 150, it isn't, and the peak is 3,349.

## Speed

These are typical times on a Xeon with AVX-512 and four cores. The programs in bench/ run the loads.

| Load | Time |
|-|-|
| `plan` for a keen learner: 20,000 cards, 175,000 reviews, 80 minutes a day | 20 ms, or 55 ms on one core |
| The same with three breaks ahead, four weeks in all | 30 ms, or 85 ms on one core |
| The same in the run-up to a break of five centuries | 50 ms, or 170 ms on one core |
| `plan` for 100,000 cards, a million reviews and 22 hours a day | 0.4 s |
| `fit` on a million reviews, once they're grouped by card | 30 ms, where the plain replay takes 45 s |
| `fit_among` with 4,096 candidates, on the same | 1.5 s, on one core |

A list of a hundred models adds no time that can be measured, since each card is still replayed once.
Nor do past breaks. A million breaks that are all still ahead add 1.5 s.

On a deck of 200,000 cards, a few picks add about 4 ms, and a million add 50 ms, if their first choice
of the rides leaves every due card a place. **Picks are slow when it doesn't, and they have many
different learning times.** Each time is then tried in each ride, and each try places all the due cards
again. With 8,000 due cards that nearly fill 22 rides, 5,000 picks with about 2,400 different times
take 3 to 5 s. With 100 different times they take about 0.15 s.

The keen learner's whole process peaks at 16 MB, or 11 MB on one core. Breaks add about 4 MB. The
package uses the cores that are free, `STET_CORES` limits them, and their number never changes an
answer.

Each fast part has a plain version beside it, which defines its answers.

| Job | Plain | Fast |
|-|-|-|
| Group the log by card | memory/history.stet sorts it | memory/grouping.stet counts, and then places each review |
| Find the best standard model | memory/plain.stet | memory/standard.stet. It estimates every likelihood, sharing the work that models and cards have in common. Any that rounding leaves in doubt are replayed exactly, by memory/lanes.stet |
| Forecast the paces | schedule/simulation.stet | schedule/trials.stet and fast.stet. A trial's old cards are simulated once for all paces, and other reviews go one to a SIMD lane |

The fast simulation packs a card's position, count of reviews and seconds into 32 bits. At 120 days,
that's enough for 131,072 cards of up to 255 seconds, or half as many of twice the length. Beyond
that the plain simulation runs, and gives the same plan in about 20 times as much processor time. The
forecast with breaks always uses the plain one, and is only simulated if there's a break after today.

## What's proved

These hold for any input that the types allow, so times are from 0 to 86,400 seconds and a timetable
has at least one day. The claims are in forecaster.stet and proved.stet, and NOTES.md has the rules that
they keep.

**Today's list,** from `plan` or `plan_with`:

- Every listed card is from her deck, with the deck's times.
- No card is listed twice, whether in sessions or as waiting. None that she has seen today is listed.
- Each ride has one session, and its cards' times add up to no more than the ride.
- Each card that's due is in a session's `reviews` or in `waiting`, and no other card is.
- A due card only waits if no ride has time left for it.
- While a due card waits, she gets no new card, even a pick.
- If an early review is left out, her only new cards are picks.
- Otherwise she gets the deck's next unseen cards in order, skipping her picks. In each ride, they only
  stop when they run out, when the next one doesn't fit, or when she reaches the pace.
- New cards, including picks, never take her past the pace, counting those that she has already started
  today. That's this plan's pace. Planning again on the same day can raise or lower it.

**Picks:**

- Each pick that isn't ignored is either in one session or in `left_out_picks`, which has no other card.
- In the order given, each goes in the first ride with room, until the pace is used up. If a due card
  would then wait, each goes instead in the first ride that still lets all the due cards in.
- A session's picks come before its other new cards. They keep the order given, as do those left out.
- Picks never make a due card wait. If any cards wait, the same ones would have with no picks.
- Picks don't change the pace, any forecast, or which inputs are refused.

**Breaks:**

- Breaks don't change which due cards each ride has, or which wait. Nor do they change the pace, its
  forecasts or the backlog limit.
- A card is only early if it falls due during a time away, today is in that time's run-up, and at least
  half of its interval has passed. "How it decides" defines those terms.
- No card is early while a due card waits. Otherwise, a card that could be early is only left out if no
  ride has time left for it.

Cards are placed one at a time, so another arrangement may have room for one that waits or is left out.
Which ones miss out depends on the order of the due and early cards, and that's only tested (see below).

**The pace:**

- Unless the pace is 0, its forecast stays within the backlog limit on every day that counts, and has at
  least one such day. The same goes for each slower pace.
- The limit is the caller's. By default it's half of her longest day's riding, or 300 seconds if that's
  more.
- A day off never counts. If she rides at all, her longest day does.
- The pace only stops rising at `max_pace`, at the deck's end, or just before the first pace that fails
  a check in "How it decides". It's 0 if even 0 fails, or if no day in the forecast counts.

**Forecasts:**

- Each is the average of the simulated futures for her deck, log and rides, whether the plain or the
  fast simulation ran. schedule/meaning.stet defines those futures.
- `forecast_with_breaks` is the same at the chosen pace, with her breaks and early reviews. With no
  break after today, it's just that pace's forecast.
- A forecast's peak is its largest backlog on a day that counts. `forecast_with_breaks` also leaves out
  the days of her breaks.
- `breaks_beyond_forecast` has exactly the breaks that "How it decides" says, in the order given. For
  any other break that ends after today, the peak allows for a day that counts once she's back.

So the limit is proved of an average that leaves out her picks and breaks. Her real backlog can be over
it, and so can `forecast_with_breaks`.

**The log:**

- A card's reviews on one day count as one, which is a lapse if any of them is.
- Two logs with the same reviews, in any order and with any repeats, give the same model from `fit` or
  `fit_among`. If both are planned for, the whole plan is the same.

**The model:**

- `fit_among` picks what the plain replay does. That's the candidate whose weight times its likelihood
  is highest, and the first if there's a tie. The likelihoods are the plain ones, bit for bit.
- `fit` picks what the plain replay does too, **provided that** the quick estimates that shorten its
  search don't rule out the winner. That's only tested (see below).
- `plan` uses `fit`'s model, and `plan_with` uses yours.
- The fast way of grouping her reviews by card gives the same result as the plain one.
- Under one model, a success never weakens a card, and a lapse never strengthens it. Either can happen
  when the model changes, as "How it decides" explains.

**The list of models:**

- It comes back as it was given, with today's model added unless that's the last one there.
- A card's stability and due day come from its reviews, under the model in use at its last review.
- If the app passes on the list, a new model never changes the stability or due day of a card that she
  last reviewed before today.

**Failures:**

- Planning fails exactly when the input has one of the five problems in "Using it", and names a card, a
  model or a break that has it.
- `plan`, `plan_with`, `fit` and `fit_among` always end, with no index out of range and no overflow.
- Their only panic is a check, made as planning runs, for a sum that's too large to hold. That would
  take 800 billion rides in a day, or 100 trillion cards or days over all the trials.

The proofs trust Stet's standard library. They say nothing of time or memory, so a huge `days` or
`trials` can still use up either.

## What's only tested

- **That the estimates never rule out the best model.** It's proved how much one step of a replay can
  round, and that a step doesn't enlarge an earlier error. Adding those up to `max_error`, over the
  work that cards and models share, is argued in memory/estimate.stet. The tests compare the
  estimates with exact replays, and include near ties that the estimates alone get wrong.
- **The order of the due cards and of the early ones,** by due day and then the deck. It's proved of a
  forecast's days, but today's list is only compared with a slow version. So is which of today's rides
  an early card goes in.
- **What the claims take as given,** since they share it with the code: the model's formulas, the
  standard candidates and their weights, her chance of knowing a new card, and the simulation's luck.
  These are tested on examples. The plain replay is also compared with a sum of logarithms in F64,
  and the plain simulation with a slow one that rebuilds everything from the log each day.
- **That forecasts come true.** Two made-up learners who follow their plans for a year use most of
  their ride time, and are never more than a day's riding behind. One has a standard model, which is
  found. The other lies between them, so her fit keeps changing. A forecast supposes that the model
  stays the same, and doesn't foresee that a card's next real review has its whole past replayed under
  the newer model. A third learner takes two weeks off, and her backlog after her first day back is
  within one ride of its forecast. No real learner's data has been tried.
- **That a beginner with short rides gets a card.** It's tested for one ride each weekday, the default
  limit, and cards that take up to a minute to learn and half as long to review.
- **That an app can be released.** slow/release.sh releases the example above as a separate app, one for
  each of the other calls, and one that makes all four.
- **The built code.** The proofs are about the source. test/optimized.sh compares the fast parts with
  the plain ones again, with real vector instructions and threads.
