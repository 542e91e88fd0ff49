# Notes

## Open questions about the spec
None.

## Rules that must always hold
1. I never meet the same card twice in a session, or in two of a day's sessions.
2. A session is never longer than the ride that it's for.
3. I get no new card, even one that I pick, while a card that's due has no place today.
4. A card that's due is never lost: it's in a session, or I'm told that it's waiting.
5. The model chosen for me is the one that a plain replay, one model at a time, would pick.
6. I'm only told to add cards at a pace whose forecast keeps within my backlog limit on every day
   that counts. That forecast goes by my timetable alone, and the one with my breaks may be over it.
7. If my app passes on the list of models, a new model never moves the due day of a card that I last
   reviewed before today.
8. An early review never takes a due card's place: with or without my breaks, today's rides have the
   same due cards, and the same ones wait.
9. I never get a card early before half of its interval has passed.
10. A card that I pick, unless it's ignored, is in one of today's sessions, or I'm told that it was
    left out.
11. Picking cards never gets me more new cards in a day than the pace of the plan in hand.
12. An app that adds the package as README.md says can be released.
13. The order of my reviews in the log never changes my model or my plan.
14. If the forecast ends before I'm back from a break, I'm told which break.

## Other rules that a user would notice

Cards and sessions:
- The app gives each card's time. It isn't learned from the reviews, and it has to allow for a second
  look after a lapse, since a session never lists a card twice.
- A card's interval is its stability rounded to the nearest day, and at least one day. Half of it isn't
  rounded: a card with an interval of 5 days can be early after 3, and one with a stability of 4.4
  after 2.
- "All due cards have a place" is about the whole day. So a new card can fill a gap in the morning
  while some due cards have their place in the evening.
- A day whose rides are all of 0 seconds has no riding, so it can be part of a time away.

The pace:
- It's never more than the number of cards that were unseen at the start of today.
- Today's own backlog isn't held against a pace, and nor is falling short of the pace today.
- Today's rides have no part in her usual day, and half of that day isn't rounded: if it's 2,401
  seconds, a day of 1,200 doesn't count.
- More riding can lower her pace. One more minute can make most of her riding days very short, so that
  they all count. A longer ride on a day that doesn't count can make that a day when she falls short.
  And a beginner with very long cards can get a pace of 0 where a shorter ride would give her 1.
- The pace isn't steady. It can halve or double with a new model, and move within a day, even to less
  than she has already started.

Models:
- With no reviews, the fit gives the typical learner's model.
- Reviews of cards that have left the deck still inform the fit, though those cards aren't scheduled.
  So a few hard cards can slow her down even once she has deleted them.
- An empty list of models is the same as none.
- Planning again with another model can still move a card that she has reviewed today.

Refusals:
- One problem refuses the whole plan, however harmless it looks. That includes a card that fits today's
  ride but none in the timetable, and a backward break that's in the past. If she flies west, it
  includes a review or a model that's now dated tomorrow, until her calendar catches up.
- If several reviews are dated after today, the refusal names the card of the first one in the log.
- If the timetable has no riding, no card is refused as too long.
