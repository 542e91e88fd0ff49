# Notes

## Open questions about the spec
None.

## Rules that must always hold
1. I never meet the same card twice in a session, or in two of a day's sessions.
2. A session is never longer than the ride that it's for.
3. I get no new card, even one that I pick, while a card that's due has no place today.
4. A card that's due is never lost: it's in a session, or I'm told that it's waiting.
5. The model chosen for me is the one that a plain replay, one model at a time, would pick.
6. I'm only told to add cards at a pace whose forecast keeps within my backlog limit on every day
   that counts. That forecast goes by my timetable alone, and the one with my breaks may be over it.
7. If my app passes on the list of models, a new model never moves the due day of a card that I last
   reviewed before today.
8. An early review never takes a due card's place: with or without my breaks, today's rides have the
   same due cards, and the same ones wait.
9. I never get a card early before half of its interval has passed.
10. A card that I pick, unless it's ignored, is in one of today's sessions, or I'm told that it was
    left out.
11. Picking cards never gets me more new cards in a day than my pace.
12. An app that adds the package as README.md says can be released.
13. The order of my reviews in the log never changes my model or my plan.
14. If the forecast ends before I'm back from a break, I'm told which break.

## Other rules that a user would notice
- If several reviews are dated after today, the refusal names the card of the first one in the log.
- A card's interval is its stability rounded to the nearest day, and at least one day.
- She can plan again partway through a day, with the rides that are left. Cards that she has seen
  today don't come back, and those that she started today count against the pace.
- Cards that fell due on the same day go in the deck's order.
- A due card that fits no ride today waits, and shorter due cards may go ahead of it.
- Today's own backlog isn't held against a pace, and nor is falling short of the pace today. Today's
  rides have no part in her usual day.
- Half of her usual day isn't rounded: if that's 2,401 seconds, a day of 1,200 doesn't count.
- The pace is never more than the number of cards that were unseen at the start of today.
- A timetable needs at least one day. If it has no rides, no card is refused as too long.
- A card that she has reviewed today follows the last model that's dated today, so planning again
  with another model can still move it.
- An empty list of models is the same as none. Old entries are never dropped from it.
- If models tie, the first candidate wins. With no reviews, that leaves the typical learner's.
- Half of an interval isn't rounded: a card with an interval of 5 days can be early after 3, and one
  with a stability of 4.4, whose interval is 4, after 2.
- A break that ends before it starts is refused even if it's in the past.
- A day whose rides are all of 0 seconds can be part of a time away.
- A pick that's left out uses none of the pace, so the deck's next new card can have its share.
- A pick can push a due card to a later ride, or take the time that an early review would have had.

The owner has settled these:
- "All due cards have a place" is about the whole day. So a new card can fill a gap in the morning
  while some due cards have their place in the evening.
- The app gives each card's time. It isn't learned from the reviews, and it has to allow for a second
  look after a lapse, since a session never lists a card twice.
- With no ride ahead, the pace is 0. So an app that doesn't know her timetable has to guess one.
- Near the deck's end, the pace may be more than her rides hold. With 19 unseen cards and room for 10
  a day, it's 19, because the day that finishes the deck counts as reaching it.
- A bad card or review refuses the whole plan. That includes a card that fits today's ride but none
  in the timetable, and a review dated tomorrow after she has flown west.
- `days` and `trials` have no upper limit. A century takes seconds, and a trillion days ends the
  app's process for lack of memory.
- Her usual day is the middle one by days, and not by riding time. So if most of her riding days are
  very short, they all count, and one more minute can cut her pace.
- A day that doesn't count can still be a short day, so a longer ride on it can lower her pace.
- A pick never takes a due card's place, so rule 3 has no exception. She gets no picks while she's
  behind, which for a weekday commuter can be most Mondays.
- A pick that she makes at lunch is left out if the morning's new cards have used up the pace.
- Cards aren't rearranged to make room, so one can wait or be left out when another arrangement has it.
- One busy day, weeks ahead, can make the pace 0 until then, unless the app raises the limit.
- One of the deck's new cards that doesn't fit a ride holds back those after it, even if they'd have
  fitted that ride. A long one can do so for weeks, unless the app moves it. The plan doesn't name it.
- A beginner with very long cards can get a pace of 0, even where a shorter ride would give her 1.
- The pace isn't steady. It can halve or double with a new model, and move within a day, even to less
  than she has already started. So the pace in rule 11 is that of the plan in hand.
- Reviews of cards that have left the deck still inform the fit, though those cards aren't scheduled.
  So a few hard cards can slow her down even once she has deleted them.
- If she flies west after a plan has added a model, the list is refused until her calendar catches up.
