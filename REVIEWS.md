# Reviews

## 2027-01-08, after "Move guests to another day" (3316614)

I found one small bug, in comparing names. I found none in charges, refunds, moves, waiting lists or who sees what.

### Bug: a guest is booked and paid for twice, under names that NOTES.md calls the same
- **Input.** Ann books `Mary Ann` for a day. Al, in the same household, books `MaryAnn` for that day.
- **Right answer.** Al is refused. NOTES.md says that a household can't have the same name twice on one day, and that two names are the same "if they differ only in capitals, spacing, invisible characters or the shape of an apostrophe".
- **What it did.** It booked both, with no warning, and charged the household for two places. These pairs go through too:
  - Spacing: `J. R. Smith` and `J.R. Smith`, and `王 伟` and `王伟`.
  - Apostrophes: `O'Neil` and any of `O´Neil`, ``O`Neil`` and `O＇Neil`.
  - Turkish capitals: `Işık` and `IŞIK`.
- It also moves `Mary Ann` onto a day that has `MaryAnn`, and adds both `De Luca` and `DeLuca` as households. It rightly refuses `mary  ann` and `O’Neil`. The owner may prefer a narrower rule in NOTES.md.

### For the owner to decide
I tried each of these. They look deliberate, or are already known.
1. **A manager can cancel another household's guests, but can't move them.** The ticket says that anyone who can cancel them can move them. The manager gets "A move spends a household's points, so only its members can make one." This is the open question in NOTES.md.
2. **A manager can still spend any household's points.** They put themselves in it, book or move guests, and leave. The household's list then says "Booked by Pool manager".
3. **A late mail can announce guests who no longer have a place.** With the relay down, Maya gets in from the list for March 6. The manager then closes that day, or Ann moves her. When the relay is back, Ann is mailed "Your party got in from the waiting list for Saturday, March 6, for 5 points". A closing sends no mail, so that's the last that she gets, and Maya may come to a closed pool.

### What I tried
- **The built server, with six members at once:** about 22,000 random bookings, moves, cancellations, renamings, waits, ticks, closings, and changes of steps and time zone, with six `kill -9`s and restarts. Points and headcounts added up after each restart. No move overcharged, returned the wrong amount or was lost, and no reply was a 500.
- **Strangers and odd input:** a move by a visitor, another household and an attendant; the years 0 and 9999; the largest and smallest ceilings; 5,000 names; unknown time zones; a second invitation, spelled differently; and two edits of the season that only clash together.
- **Mail:** a relay that refuses one household's addresses, for now or for good. Another household's mail wasn't delayed.
- **The move sheet:** a double press, lost and late replies, no network, moving back again, and a phone. While it was open, I let its day pass or close, renamed a guest, changed the steps, and left the new day out of the season. Its own tests also pass in Chromium.
- **Other screens:** ticking and unticking on a bad network, the gate's search with accents and apostrophes, removing a middle step, canceling guests who had just been moved, odd addresses, and random steps.

I didn't try an earlier release's data, a full disk, or any browser but Chromium.
