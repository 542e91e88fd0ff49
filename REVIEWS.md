# Reviews

These describe the package as it was at each commit. The bug has since been fixed, and the owner has
decided every case. README.md and NOTES.md say what holds today.

## January 2027, at c409060: one bug

This looked where the review below didn't. All of it was tried from separate apps that add the package
as README.md says. They aren't committed.

- **Using the package:** building and releasing README.md's example, and storing the list of models as
  JSON between runs. Releasing fails, as below.
- **Forecasts and the pace:** 3,400 random plans matched a separate simulation exactly, at every pace
  that was tried and with breaks. They had extreme models and ids, lists of models, and timetables of
  up to 60 days.
- **The same input, given another way:** those plans didn't change with the log, the timetable or the
  breaks given twice, the log's days in reverse, the returned models passed back, fewer cores, or a
  development build. Nor did 3,000 of them without AVX-512, or the other 400 as JavaScript.
- **Other lives:** shift work, one ride a week, school holidays, a year away, a shorter commute, and
  learners who are beyond the standard models.
- **Time,** with several large arguments at once. Ten years of forecasts for 140,000 cards, most of
  them overdue, with 40 breaks, took 13 s. Only a deck that no one would have took over a minute:
  20,000 cards, all but one of 0 seconds, with no top pace.

### Bug: an app that calls `plan`, `plan_with` or `fit` can't be released

**Input.** With stet 20270105-b000e3838, outside this project:

```sh
stet new app tool && cd app
stet add PATH/TO/THIS/FOLDER study/forecaster
rm src/main.tests
# Replace src/main.stet with README.md's example, unchanged.
stet release
```

**The right answer** is a release in out/main. SPEC.md asks for "a package that other programs import",
these are README.md's own command and example, and `stet release` is how a Stet program is shipped.

**What it did.** It exited with 1, and built nothing:

```text
release: FAILED: callers have yet to meet the `proved require` at deps/study.forecaster/memory/estimate.stet:105.
```

It also listed these lines of the package as not proved: forecaster.stet:798, schedule/progress.stet:98,
schedule/trials.stet:162, and either schedule/proofs/baseline.stet:181 or schedule/trials.stet:92.

- It fails with `--fresh`, `--thorough` or `--no-tests` too, and after `stet prove deps` has passed, or
  this project's proofs/ has been copied in. The app's own `stet prove` fails in the same way.
- An app that only calls `plan_with` fails too. One that only calls `fit` fails on estimate.stet:105
  alone. One that only calls `fit_among` is released.
- `stet build` works, and so does the program that it makes.
- It doesn't show inside this project, where `stet prove --thorough`, `stet release` and a release of
  the demo all pass. So check a fix from a separate app.

### For the owner to decide

These follow the written rules, but could hurt a user. The worst is first. Unless it says otherwise,
she has two rides of 600 seconds each weekday, the default card times and options, and day 0 is a Monday.

1. **A log that's newest first hides her lapses.** A commuter has a second look after each lapse, gets
   it right, and the app logs both. After six months, 172 cards are due. With the list reversed, 28 are,
   and the fit's known stability goes from 4 to 40, with no warning. NOTES.md and the comment on `plan`
   say that the order within a day matters, but README.md doesn't.
2. **One busy day, weeks ahead, empties her rides until then.** On day 0 she marks 200 of her 1,000
   cards as known, and the app gives a model with a known stability of 20. On every riding day from 1
   to 18, the pace is 0, both sessions are empty, and a pick is left out. That's because 800 seconds
   would be left after day 21, and the limit is 600. A fitted model did much the same.
3. **A longer holiday can look harmless.** A beginner has 4,000 cards. With a break on days 35 to 116,
   the peak of `forecast_with_breaks` is 3,428 seconds. If it lasts a week longer, the peak is 155,
   since the forecast ends before she's back. A forecast of 150 days gives 3,349.
4. **A few hard cards slow her down, even once she has deleted them.** One card in 50 is one that she
   only gets right 30% of the time. After a year, three such learners took those out of the deck, and
   had paces of 8, 5 and 5. With those cards' reviews gone too, the paces were 19, 12 and 17.
5. **A success can shorten a card's interval, and a lapse can lengthen it,** if the model has changed
   since its last review. With `plan`, a weak learner's success took a card from 10 days to 5. With
   `plan_with`, a lapse took one from 1 day to 2. README.md lists as proved that "a success never
   weakens a card, and a lapse never strengthens it", which is only so under one model.

## January 2027, at 3217477: no bug found

All of this was tried through built callers, which aren't committed.

- **Today's list:** 54,000 random plans with picks, breaks, shuffled ids, cards and rides of 0
  seconds, and days near both ends of the calendar. The due, early and waiting cards always matched a
  separate working of README.md's rules, in order. If she rode at all, the fast forecast at her pace
  matched the plain one.
- **The fit:** `fit` agreed with `fit_among` on 3,000 logs, including all successes, all lapses, a
  review every day, and gaps of billions of days. It found the true model of each of 40 made-up
  learners.
- **Living by the plans:** made-up commuters for up to a year, with daily picks, a second plan before
  the ride home, holidays and long cards.
- **Time,** changing one argument of a keen learner's plan: 200,000 cards, 80 rides a day, ten years,
  1,000 trials, no top pace, 500 breaks, or the whole deck picked. Each took under a second. A year at
  64 trials, with one card long enough to need the plain simulation, took 1.7 s.

### For the owner to decide

These follow the written rules, but could hurt a user. The worst is first. Unless it says otherwise,
she has two rides of 600 seconds each weekday, and the default card times and options.

1. **Picks fail on most Mondays.** A commuter who followed every plan, and picked three cards a day,
   got none of them on 47 of 53 Mondays, against 7 of her other 208 days. Rides of 300 and 1,200
   seconds gave 45 and 44 Mondays. The pace lets a weekend's cards spill into Tuesday, and she gets no
   pick while one waits. This is what the open question in NOTES.md costs.
2. **A beginner with long cards can get none at all, and a longer ride can be the cause.** Take 1,000
   cards of 240 seconds to learn and 120 to review, no reviews, and one ride each weekday from a
   Monday. The pace is 1 if the ride is 300, 420 or 900 seconds, and 0 if it's 600. With cards of 120
   seconds for both, it's 0 for rides of 300, 420 and 600. A pace of 0 allows no picks either.
3. **One long card can stop new cards for weeks.** She has one ride each weekday, and the deck's 201st
   card takes 540 seconds to learn. Over three weeks she got 1 new card, where she'd otherwise have
   had 118, while each Monday's pace was 7 or 11. The plan doesn't name the card that's in the way.
4. **The pace isn't steady.** In one year it halved or doubled overnight seven times, each on a change
   of model, as in 19, 9, 19 on three days running. It also moves within a day, so "my pace" in rule
   11 is only that of the plan in hand. A beginner with 1,000 cards picks 30 on a Monday, and is told
   a pace of 26, with 4 left out. She knows the 20 on her first ride and plans again, and now gets all
   30. It can also fall below what she has already started, as it did on 2 days in a year.
5. **A pick can be left out, or a due card wait, when another arrangement has room.** Cards 1 and 2
   are due, in that order, and take 10 and 20 seconds. With rides of 50 and 10 today, a pick of 30
   seconds is left out, though it and card 2 fit the first ride, and card 1 the second. With rides of
   20 and 10, card 2 waits, and the second ride is empty.
6. **A pick made at lunch can be too late.** With a pace of 3, three of the deck's cards in the
   morning use it up. A card that she then picks is left out of an empty ride home.
7. **Flying west can refuse a plan though she has reviewed nothing.** After a first plan on day 0, its
   list of models is refused on day -1. The owner has settled this for reviews, but not for the list.
