# forecaster

This is a Stet package for a flashcard app whose learner studies on her commute, and so has only a few
minutes each day. The app gives it her deck, her past reviews and the lengths of her rides. It works out
how quickly she forgets, and simulates the next four months at each rate of adding new cards. It returns
the cards for each of today's rides, and a *pace*, which is the most new cards that she can add in a day
without falling too far behind.

The package has no state and reads no clock or file, so the same input always gives the same plan.

Most of its rules are proved, which means that Stet has checked them for every possible input. "How it
decides" lists those, topic by topic, and "What's only tested" has the rest.

## Getting a day's plan

Add the package to your app with `stet add PATH/TO/THIS/FOLDER study/forecaster`. Your app's first
`stet build` takes a few minutes, and so does its first `stet release`, since Stet proves much of the
package again.

Here is a whole app. Put it in src/main.stet, and run `stet build && tmp/main`.

```stet
import study/forecaster { Card, Review, Rides }

fn main() {
  // By default a review takes 10 seconds, and learning a new card takes 30.
  deck = List.filled_by(500, id => Card { id })

  // Days are numbered in her own calendar, from any start. She began yesterday, with two cards.
  reviews = [
    Review { card: 0, day: 100, recalled: true },
    Review { card: 1, day: 100, recalled: false },
  ]

  // Rides are in seconds. The timetable starts tomorrow and repeats, so today is a Thursday.
  rides = Rides {
    today: [120, 240],
    timetable: [[120, 240], [], [], [120, 240], [120, 240], [120, 240], [120, 240]],
  }

  plan = forecaster.plan(deck, reviews, 101, rides)

  for at, session in plan.sessions {
    review = session.reviews.map(card => card.id)
    learn = session.new_cards.map(card => card.id)
    Console.print("Ride {at + 1}: review {review} and learn {learn}, in {session.seconds} seconds.")
  }

  Console.print("{plan.waiting.size} due cards have to wait.")
  Console.print("She can add up to {plan.outlook.pace} new cards a day.")
}
```

It prints this:

```text
Ride 1: review [1] and learn [2, 3, 4], in 100 seconds.
Ride 2: review [] and learn [5, 6, 7, 8], in 120 seconds.
0 due cards have to wait.
She can add up to 7 new cards a day.
```

She forgot card 1 yesterday, so it's due today, while card 0 isn't due yet. Her second ride has time to
spare because she has reached her pace.

Show her each session's cards, and add a `Review` to her log for each answer. You can plan again partway
through a day, with the rides that are left.

## Planning day after day

`plan` has four more arguments, which you pass by name.

- **`models` keeps her due days steady, so a real app should always pass it.** Store `plan.models` with
  her reviews, and give it to the next plan as `models: stored`. Without it, a change in the package's
  picture of her memory can make days of work fall due at once.
- `breaks` says when she'll be away, as in `breaks: [Break { first_day: 112, last_day: 123 }]`. Use it
  for holidays, and leave those out of the timetable. Before a break, a session can have
  `early_reviews`, which you show and log like any others.
- `picks` names cards that she wants to learn today, however far down the deck they are, as in
  `picks: [412, 377]`. Any that have no place today come back in `plan.left_out_picks`.
- `options` changes how the pace is chosen, as in `options: Options { max_pace: 10 }`. "The pace" lists
  them.

[demo/main.stet](demo/main.stet) follows a commuter for ten weeks, up to a holiday. Run it from this
folder with `stet build demo/main.stet -o tmp/demo && tmp/demo`.

Most apps only need `plan`, but there are four calls. `stet doc forecaster.stet` shows their types.

| Call | What it does |
|-|-|
| `plan(deck, reviews, today, rides, options, models, breaks, picks)` | It fits a model of her memory to the reviews, and returns today's plan. |
| `plan_with(model, deck, …)` | It returns the plan for a model that you already have. |
| `fit(reviews)` | It returns the best model of the 4,096 `standard_candidates()`. |
| `fit_among(reviews, candidates)` | It returns the best of your own candidates. |

## How it decides

### Refusals

It's proved that planning fails with a `Problem` exactly when the input has one of these, and that it
names a card, a model or a break that has it:

1. A card is in the deck twice.
2. A review is dated after today.
3. A date in `models` is after today, or earlier than the one before it.
4. A card takes longer than every ride in the timetable.
5. A break ends before it starts.

### Her memory

A card has a *stability* S, and t days after a review the chance of recall is R = 1 / (1 + t / 9S). The
card is *due* after S days, when R is 90%, and that wait is its *interval*. A review that she gets wrong
is a *lapse*. A *model* is four numbers that describe a learner:

- A card's first review sets S to `known_stability` if she got it right, or else `unknown_stability`.
- A success multiplies S by 1 + 10 × `growth` × (1 − R).
- A lapse lowers S to `lapse_factor` × √S.

S stays between an eighth of a day and a century.

To fit a model, the package replays every card under every candidate, one to a SIMD lane, and finds the
one that made her successes and lapses likeliest. The standard candidates are weighted toward a typical
learner, which matters only while her history is short.

These rules are proved:

- A card's reviews on one day count as one, which is a lapse if any of them is. So a second look that
  she gets right doesn't undo a lapse. That includes the card's first day, and goes for fitting and
  planning alike.
- Two logs with the same reviews, in any order and with any repeats, give the same model from `fit` or
  `fit_among`. If both are planned for, the whole plan is the same.
- `fit_among` picks what a plain replay of one model at a time does. That's the candidate whose weight
  times its likelihood is highest, and the first if there's a tie. Its fast way of grouping her reviews
  by card gives the plain result, and its likelihoods are the plain ones, bit for bit.
- `fit` picks what the plain replay does too, **provided that** the quick estimates that shorten its
  search don't rule out the winner. That proviso is only tested.
- `plan` uses `fit`'s model, and `plan_with` uses yours.
- Under one model, a success never weakens a card, and a lapse never strengthens it.

### Today's list

Any picks get their places first. Next come the due cards, longest overdue first, then any early
reviews, and last the deck's new cards.

These rules are proved:

- Each ride has one session, and its cards' times add up to no more than the ride.
- Every listed card is from her deck, with the deck's times.
- No card is listed twice, whether in sessions or as waiting. None that she has seen today is listed.
- Each card that's due is in a session's `reviews` or in `waiting`, and no other card is.
- Each due card goes in the first ride with room. It only waits if no ride has time left for it, and
  shorter ones may then still go in.
- While a due card waits, she gets no early review and no new card, even a pick.
- If an early review is left out, her only new cards are picks.
- Otherwise she gets the deck's next unseen cards in order, skipping all her picks, so each ride carries
  on where the one before it stopped. In each ride, they only stop when they run out, when the next one
  doesn't fit, or when she reaches the pace.
- New cards, including picks, never take her past the pace, counting those that she has already started
  today. That's this plan's pace. Planning again on the same day can raise or lower it.

Cards are placed one at a time, so another arrangement may have room for one that waits or is left out.

**One long new card can hold back the deck for weeks,** unless the app moves it further down. The cards
after it wait until a ride has time left for it, whatever the pace is, and the plan doesn't name it.

### The pace

Her *backlog* is the due cards that are left at the end of a day, in seconds of work. It grows over a
weekend at any pace, so it's only judged on the days that count. A day *counts* if its rides add up to
at least half of her usual day. That's the middle one when the timetable's riding days are sorted by
total time, or the longer of the middle two. She still studies on the other days, and can fall short of
the pace on them.

A *forecast* says what to expect at one pace, from tomorrow on. Paces are tried from 0 up, and
`plan.outlook` has their forecasts. A pace is *too fast* if its forecast is over the backlog limit on a
day that counts. One above 0 is also too fast if she'd start no new card, or would fall short of the
pace on most days that she starts some.

| Option | Default | Meaning |
|-|-|-|
| `days` | 120 | How far ahead to simulate |
| `trials` | 8 | How many runs of luck to average |
| `max_pace` | 50 | The most new cards a day to consider |
| `backlog_limit_seconds` | Half of her longest day's riding, or 300 if that's more | The largest backlog that's allowed on a day that counts |

These rules are proved:

- Unless the pace is 0, neither it nor any slower pace is too fast.
- The pace only stops rising at `max_pace`, at the deck's end, or just before one that's too fast. It's
  0 if even 0 is too fast, or if no day in the forecast counts.
- The backlog limit is the app's, or else the default above.
- A day off never counts. If she rides at all, her longest day does.
- Each forecast is the average of the simulated futures for her deck, log and rides, whether the plain
  or the fast simulation ran. schedule/meaning.stet defines those futures.
- A forecast's *peak* is its largest backlog on a day that counts.

So the limit is proved of an average, which leaves out her picks and breaks. Her real backlog can be
over it.

A day that finishes the deck doesn't fall short, so near the deck's end the pace can be more than her
rides hold.

**At a pace of 0 she gets no new cards or picks.** If that's because she's behind, the forecast shows how
the backlog drains. A tight limit or very long cards can also give a pace of 0, even to a beginner, who
then gets no cards at all. So does a timetable with no riding, so an app that doesn't know hers has to
guess one.

**One busy day, weeks ahead, can make the pace 0 until then,** unless the app raises
`backlog_limit_seconds`. If she marks hundreds of cards as known on one day, they fall due together, and
that day can be over the limit at any pace, even if her rides are empty until it comes.

### The list of models

The best model can change as her history grows. `plan.models` says from which day each was in use.

These rules are proved:

- The list comes back as it was given. Today's model is added, dated today, unless it's the last one
  there.
- A card's stability and due day come from all of its reviews, replayed under the model of its last
  review's day. That's the last entry dated on or before that day, or else the first.
- If the app passes on the list, a new model never changes the stability or due day of a card that she
  last reviewed before today.

A forecast starts from those stabilities, and uses today's model for each simulated review.

**After a change of model, a success can shorten a card's interval, and a lapse can lengthen it.** That's
because the card's next review has its whole past replayed under the new model. If she knew a card at
first, and `known_stability` goes from 12 to 1 and `growth` from 1.5 to 0.4, a success takes it from 12
days to 3.

### Breaks

Breaks can be in any order, overlap, or be in the past. From tomorrow on, she has no rides on their days.

A *time away* is a whole run of days after today with no riding that includes a day of a break, so it
takes in the weekends on either side. If the timetable has no riding, it never ends. Its *run-up* is the
days just before it, as many as it lasts, and a day can be in several run-ups. In a run-up she reviews
cards early, soonest due first, each in the first ride with room.

These rules are proved:

- A card is only early if it falls due during a time away, today is in that time's run-up, and at least
  half of its interval has passed.
- Unless a due card waits, such a card is only left out if no ride has time left for it. It isn't then
  listed as waiting.
- Breaks don't change which due cards each ride has, or which wait. Nor do they change the pace, its
  forecasts, the backlog limit, or which cards are too long.
- `forecast_with_breaks` is the chosen pace's forecast again, with her breaks and early reviews. Its
  peak leaves out the days of her breaks. With no break after today, it's just that pace's forecast.
- `breaks_beyond_forecast` has exactly the breaks that end after today and that the forecast doesn't
  see her back from. She's *back* on a later day that counts and isn't in a break. They're listed as
  given, in the order given, repeats included. For any other break that ends after today, the peak
  allows for a day when she's back.

`forecast_with_breaks` shows what she'll come back to, and may be over the limit. For a beginner with 40
minutes each weekday and two weeks off, early reviews take its peak from 6,627 seconds to 1,803.

**The peak leaves out her return from a break that's in `breaks_beyond_forecast`,** so tell her about
those. A longer forecast shows her return, if her timetable has any riding. For a beginner with 20
minutes each weekday, a break on days 35 to 123 is listed, and the peak is only 155 seconds. With `days`
at 150, it isn't, and the peak is 3,349.

### Picks

A pick is ignored if it isn't in the deck, if she has ever reviewed it, or if it repeats an earlier one.
So the app can pass the same list all day.

These rules are proved:

- Each pick that isn't ignored is either in one session or in `left_out_picks`, which has no other card.
- In the order given, each goes in the first ride with room for its learning time, until the pace is
  used up. One that fits nowhere uses none of the pace, and later ones may still go in.
- If a due card would then wait, the picks are placed again. This time each goes in the first ride that
  still lets all the due cards in, or else is left out.
- Picks never make a due card wait. If any cards wait, the same ones would have with no picks.
- A session's picks come before its other new cards. They keep the order given, as do those left out.
- Picks don't change the pace, any forecast, or which inputs are refused.

A pick can push a due card to a later ride, or take an early review's time. **She gets no picks while
she's behind,** which for a weekday commuter can be most Mondays. One that she makes at lunch is also
left out if the morning's new cards have used up the pace.

## What's proved

The rules that are called proved above hold for any input that the types allow, so times are from 0 to
86,400 seconds and a timetable has at least one day. Their claims are in forecaster.stet,
planning/rules.stet and proved.stet.

It's also proved that all four calls always end, with no index out of range and no overflow. Their only
panic is a check, made as planning runs, for a sum that's too large to hold. That would take 800 billion
rides in a day, or 100 trillion cards or days over all the trials.

The proofs trust Stet's standard library, and say nothing of time or memory.

## What's only tested

These have been tried on many inputs, but aren't proved.

- **The estimates never rule out the best model.** It's proved how much one step of a replay can
  round, and that a step doesn't enlarge an earlier error. Adding those up to `max_error`, over the
  work that cards and models share, is argued in memory/estimate.stet. The tests compare the
  estimates with exact replays, and include near ties that the estimates alone get wrong.
- **Today's due and early cards go in order of due day, and then of the deck.** That's proved of a
  forecast's days, but today's list is only compared with a slow version. So is which of today's rides
  an early card goes in.
- **If an input has several problems, the refusal is for the first in the list above.**
- **The parts that the proofs share with the code are right.** Those are the model's formulas, the
  standard candidates and their weights, her chance of knowing a new card, and the simulation's luck.
  These are tested on examples. The plain replay is also compared with a sum of logarithms in F64,
  and the plain simulation with a slow one that rebuilds everything from the log each day.
- **Forecasts come true.** Two made-up learners who follow their plans for a year use most of
  their ride time, and are never more than a day's riding behind. One has a standard model, which is
  found. The other lies between them, so her fit keeps changing. A forecast supposes that the model
  stays the same, and doesn't foresee that a card's next real review has its whole past replayed under
  the newer model. A third learner takes two weeks off, and her backlog after her first day back is
  within one ride of its forecast. No real learner's data has been tried.
- **A beginner with short rides gets a card.** It's tested for one ride each weekday, the default
  limit, and cards that take up to a minute to learn and half as long to review.
- **An app can be released.** slow/release.sh releases the example above as a separate app, one that
  also passes models, breaks and picks, one for each of the other calls, and one that makes all four.
- **The built code does what the source says.** The proofs are about the source. test/optimized.sh
  compares the fast parts with the plain ones again, with real vector instructions and threads.

## Speed

These are typical times on a Xeon with AVX-512 and four cores. The programs in bench/ run the loads.

| Load | Time |
|-|-|
| `plan` for a keen learner: 20,000 cards, 175,000 reviews, 80 minutes a day | 20 ms, or 55 ms on one core |
| The same with three breaks ahead, four weeks in all | 30 ms, or 85 ms on one core |
| The same in the run-up to a break of five centuries | 50 ms, or 170 ms on one core |
| `plan` for 100,000 cards, a million reviews and 22 hours a day | 0.4 s |
| `fit` on a million reviews, once they're grouped by card | 30 ms, where the plain replay takes 45 s |
| `fit_among` with 4,096 candidates, on the same | 1.5 s, on one core |

A list of a hundred models adds no time that can be measured, since each card is still replayed once.
Nor do past breaks. A million breaks that are all still ahead add 1.5 s.

On a deck of 200,000 cards, a few picks add about 4 ms, and a million add 50 ms, if their first choice
of the rides leaves every due card a place. **Picks are slow when it doesn't, and they have many
different learning times.** Each time is then tried in each ride, and each try places all the due cards
again. With 8,000 due cards that nearly fill 22 rides, 5,000 picks with about 2,400 different times
take 3 to 5 s. With 100 different times they take about 0.15 s.

The keen learner's whole process peaks at 16 MB, or 11 MB on one core. Breaks add about 4 MB. The
package uses the cores that are free, `STET_CORES` limits them, and their number never changes an
answer.

`days` and `trials` have no upper limit. A forecast of a century takes seconds, and one of a trillion
days ends the app's process for lack of memory.

Each fast part has a plain version beside it, which defines its answers.

| Job | Plain | Fast |
|-|-|-|
| Group the log by card | memory/history.stet sorts it | memory/grouping.stet counts, and then places each review |
| Find the best standard model | memory/plain.stet | memory/standard.stet. It estimates every likelihood, sharing the work that models and cards have in common. Any that rounding leaves in doubt are replayed exactly, by memory/lanes.stet |
| Forecast the paces | schedule/simulation.stet | schedule/trials.stet and fast.stet. A trial's old cards are simulated once for all paces, and other reviews go one to a SIMD lane |

The fast simulation packs a card's position, count of reviews and seconds into 32 bits. At 120 days,
that's enough for 131,072 cards of up to 255 seconds, or half as many of twice the length. Beyond
that the plain simulation runs, and gives the same plan in about 20 times as much processor time. The
forecast with breaks always uses the plain one, and is only simulated if there's a break after today.
