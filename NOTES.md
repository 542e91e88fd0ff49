# Notes

## Rules that must always hold
1. I never meet the same card twice in a session, or in two of a day's sessions.
2. A session is never longer than the ride that it's for.
3. I get no new card while a card that's due has no place today.
4. A card that's due is never lost: it's in a session, or I'm told that it's waiting.
5. The model chosen for me is the one that a plain replay, one model at a time, would pick.
6. I'm only told to add cards at a pace whose forecast keeps my backlog manageable.
