# Notes

## Open questions about the spec
- **What's a manageable backlog?** The spec doesn't say. We take it to be at most half of her longest
  day's riding, left over after a day's rides, and the caller can change that.
- **Is "all due cards have a place" about one ride or the day?** We take it to be the day. So a new
  card can fill a gap in the morning while some due cards have their place in the evening.
- **How long does a card take?** The app says, for each card. It isn't learned from the reviews, and
  it has to allow for a second look after a lapse, since a session never lists a card twice.

## Rules that must always hold
1. I never meet the same card twice in a session, or in two of a day's sessions.
2. A session is never longer than the ride that it's for.
3. I get no new card while a card that's due has no place today.
4. A card that's due is never lost: it's in a session, or I'm told that it's waiting.
5. The model chosen for me is the one that a plain replay, one model at a time, would pick.
6. I'm only told to add cards at a pace whose forecast keeps my backlog manageable.

## Other rules that a user would notice
- Only a card's first review on each day counts, and "first" goes by the order of the list passed in.
- A card's interval is its stability rounded to the nearest day, and at least one day.
- She can plan again partway through a day, with the rides that are left. Cards that she has seen
  today don't come back, and those that she started today count against the pace.
- Reviews of cards that have left the deck still inform the fit, but those cards aren't scheduled.
- Cards that fell due on the same day go in the deck's order.
- A due card that fits no ride today waits, and shorter due cards may go ahead of it. A new card that
  doesn't fit a ride holds back the new cards after it, even if they'd have fitted that ride.
- Today's own backlog, and that of a day with no rides, isn't held against a pace.
- The pace is never more than the number of cards that were unseen at the start of today.
- A timetable needs at least one day. If it has no rides, no card is refused as too long.
- If models tie, the first candidate wins. With no reviews, that leaves the typical learner's.
