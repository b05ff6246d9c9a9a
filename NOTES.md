# Notes

## Open questions
- **What does a hearing hold?** The spec says only that it doesn't reveal its toll. Here it holds
  the time and the direction that the sound last came from, since a lone boat could do nothing with
  times alone. It holds no loudness, which would give away the toll's age.
- **Who wins?** The spec doesn't say. Here the boats win by hooking the bell, and the bell wins by
  lasting until dawn or until the hooks run out.

## Rules that must always hold
1. My boat never hears the same toll twice.
2. I never hear a toll sooner than the quickest water path allows, and I do hear it once it's here.
3. Moving the bell never alters a sound that's already on its way.
4. Nothing that I'm told as a boat says which toll I heard, or what another boat heard. Only my
   hearings and the hooks tell me where the bell is, until the game is over.
5. The bell can't keep quiet: it tolls at least every third turn.
6. A hook catches the bell exactly when the bell is within its reach, and nobody moves further than
   they may, or over land.
7. Nobody can hold up my game by keeping silent, reading slowly or leaving.
