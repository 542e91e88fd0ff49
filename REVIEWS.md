# Reviews

## January 2027, at 3217477: no bug found

All of this was tried through built callers, which aren't committed.

- **Today's list:** 54,000 random plans with picks, breaks, shuffled ids, cards and rides of 0
  seconds, and days near both ends of the calendar. The due, early and waiting cards always matched a
  separate working of README.md's rules, in order. If she rode at all, the fast forecast at her pace
  matched the plain one.
- **The fit:** `fit` agreed with `fit_among` on 3,000 logs, including all successes, all lapses, a
  review every day, and gaps of billions of days. It found the true model of each of 40 made-up
  learners.
- **Living by the plans:** made-up commuters for up to a year, with daily picks, a second plan before
  the ride home, holidays and long cards.
- **Time,** changing one argument of a keen learner's plan: 200,000 cards, 80 rides a day, ten years,
  1,000 trials, no top pace, 500 breaks, or the whole deck picked. Each took under a second. A year at
  64 trials, with one card long enough to need the plain simulation, took 1.7 s.

### For the owner to decide

These follow the written rules, but could hurt a user. The worst is first. Unless it says otherwise,
she has two rides of 600 seconds each weekday, and the default card times and options.

1. **Picks fail on most Mondays.** A commuter who followed every plan, and picked three cards a day,
   got none of them on 47 of 53 Mondays, against 7 of her other 208 days. Rides of 300 and 1,200
   seconds gave 45 and 44 Mondays. The pace lets a weekend's cards spill into Tuesday, and she gets no
   pick while one waits. This is what the open question in NOTES.md costs.
2. **A beginner with long cards can get none at all, and a longer ride can be the cause.** Take 1,000
   cards of 240 seconds to learn and 120 to review, no reviews, and one ride each weekday from a
   Monday. The pace is 1 if the ride is 300, 420 or 900 seconds, and 0 if it's 600. With cards of 120
   seconds for both, it's 0 for rides of 300, 420 and 600. A pace of 0 allows no picks either.
3. **One long card can stop new cards for weeks.** She has one ride each weekday, and the deck's 201st
   card takes 540 seconds to learn. Over three weeks she got 1 new card, where she'd otherwise have
   had 118, while each Monday's pace was 7 or 11. The plan doesn't name the card that's in the way.
4. **The pace isn't steady.** In one year it halved or doubled overnight seven times, each on a change
   of model, as in 19, 9, 19 on three days running. It also moves within a day, so "my pace" in rule
   11 is only that of the plan in hand. A beginner with 1,000 cards picks 30 on a Monday, and is told
   a pace of 26, with 4 left out. She knows the 20 on her first ride and plans again, and now gets all
   30. It can also fall below what she has already started, as it did on 2 days in a year.
5. **A pick can be left out, or a due card wait, when another arrangement has room.** Cards 1 and 2
   are due, in that order, and take 10 and 20 seconds. With rides of 50 and 10 today, a pick of 30
   seconds is left out, though it and card 2 fit the first ride, and card 1 the second. With rides of
   20 and 10, card 2 waits, and the second ride is empty.
6. **A pick made at lunch can be too late.** With a pace of 3, three of the deck's cards in the
   morning use it up. A card that she then picks is left out of an empty ride home.
7. **Flying west can refuse a plan though she has reviewed nothing.** After a first plan on day 0, its
   list of models is refused on day -1. The owner has settled this for reviews, but not for the list.
