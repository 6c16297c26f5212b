# Reviews

## 2027-01-08, after "Move guests to another day" (3316614)

I found one small bug, in comparing names. I found none in charges, refunds, moves, waiting lists or who sees what.

### Bug: a guest is booked and paid for twice, under names that NOTES.md calls the same
- **Input.** Ann books `Mary Ann` for a day. Al, in the same household, books `MaryAnn` for that day.
- **Right answer.** Al is refused. NOTES.md says that a household can't have the same name twice on one day, and that two names are the same "if they differ only in capitals, spacing, invisible characters or the shape of an apostrophe".
- **What it did.** It booked both, with no warning, and charged the household for two places. These pairs go through too:
  - Spacing: `J. R. Smith` and `J.R. Smith`, and `王 伟` and `王伟`.
  - Apostrophes: `O'Neil` and any of `O´Neil`, ``O`Neil`` and `O＇Neil`.
  - Turkish capitals: `Işık` and `IŞIK`.
- It also moves `Mary Ann` onto a day that has `MaryAnn`, and adds both `De Luca` and `DeLuca` as households. It rightly refuses `mary  ann` and `O’Neil`. The owner may prefer a narrower rule in NOTES.md.

### For the owner to decide
I tried each of these. They look deliberate, or are already known.
1. **A manager can cancel another household's guests, but can't move them.** The ticket says that anyone who can cancel them can move them. The manager gets "A move spends a household's points, so only its members can make one." This is the open question in NOTES.md.
2. **A manager can still spend any household's points.** They put themselves in it, book or move guests, and leave. The household's list then says "Booked by Pool manager".
3. **A late mail can announce guests who no longer have a place.** With the relay down, Maya gets in from the list for March 6. The manager then closes that day, or Ann moves her. When the relay is back, Ann is mailed "Your party got in from the waiting list for Saturday, March 6, for 5 points". A closing sends no mail, so that's the last that she gets, and Maya may come to a closed pool.

### What I tried
- **The built server, with six members at once:** about 22,000 random bookings, moves, cancellations, renamings, waits, ticks, closings, and changes of steps and time zone, with six `kill -9`s and restarts. Points and headcounts added up after each restart. No move overcharged, returned the wrong amount or was lost, and no reply was a 500.
- **Strangers and odd input:** a move by a visitor, another household and an attendant; the years 0 and 9999; the largest and smallest ceilings; 5,000 names; unknown time zones; a second invitation, spelled differently; and two edits of the season that only clash together.
- **Mail:** a relay that refuses one household's addresses, for now or for good. Another household's mail wasn't delayed.
- **The move sheet:** a double press, lost and late replies, no network, moving back again, and a phone. While it was open, I let its day pass or close, renamed a guest, changed the steps, and left the new day out of the season. Its own tests also pass in Chromium.
- **Other screens:** ticking and unticking on a bad network, the gate's search with accents and apostrophes, removing a middle step, canceling guests who had just been moved, odd addresses, and random steps.

I didn't try an earlier release's data, a full disk, or any browser but Chromium.

## 2027-01-08, a second look at the same code (6bd2f52)

I looked where the review above didn't, and found one small bug, in starting the next season. I found none in points or in who sees what. The bug and the questions above still stand, since the code hasn't changed.

### Bug: starting the next season removes the only notice that a household's guests were canceled
- **Input.** On January 8, Ann has Maya and Theo booked for January 13. The pump breaks, so the manager ends the season early. They close January 13 with the reason "Pump broke", move the last day to January 7, and start the next season, for May to August. Ann then opens the app, still on January 8.
- **Right answer.** She sees "The manager canceled your guests on Wednesday, January 13 (Pump broke)". NOTES.md says that households "see why in the app, until the day has passed or they book it again, and get no mail". Neither has happened, and NOTES.md allows ending a season this way.
- **What it did.** The notice is there until the next season starts, and then goes from both "Book" and "Our guests". So do Maya's and Theo's rows, which leaves just "No guests are booked." No mail is sent, so nothing tells Ann that the pool is shut, and her guests may still come. The manager's pages for that day and for her household don't list them either. A household whose party was only *waiting* for that day keeps its notice.

### For the owner to decide
I tried each of these. None loses points.
1. **The first tick of a renamed guest is stopped, even ten minutes after the new name appeared,** if the gate's list was open at the time. The attendant gets "That wasn't saved, because this has changed since you opened it", and has to tick again. If they miss that, the household can cancel a guest who came. It looks deliberate, but NOTES.md doesn't give the rule.
2. **Two guests whom the first release booked as `O'Neil` and `O’Neil` can't be moved together.** The move is refused with "O’Neil would be on your list twice", even to an empty day. Leaving one out works.
3. **Typing a very large party's names is slow.** A key took about 0.2 seconds in a party of 150, for a household with 1,500 earlier guests, and 0.6 in a party of 1,000 with 2,500. It took 0.04 in a party of 60 with 500.

### What I tried
- **The first release's data** (540029f), made by its own server and killed: blank and repeated names, a guest left on a closed day, a household over the limit on bookings, an open invitation, and a booking sheet left open across the upgrade. I also went back to that release and to 24fcefb, and forward again.
- **The data folder:** each file cut in half or missing, a second server on it, and moves until a limit on file size stopped the writes. It either refused to start or had the right points, and a move that couldn't be saved changed nothing.
- **Accounts:** joining with an invited or a taken address; withdrawn, disabled and expired invitations; a lost or repeated invitation request; ADMIN_EMAIL set to a member's address; and two managers demoting each other at once, 40 times.
- **Open screens:** someone demoted or disabled, another person signing in on their tab, Back after signing out, and midnight. I also changed the season, a person's household, a guest's name and a day under a form that was editing it.
- **Booking:** a party size that isn't a number, Enter while a name is suggested, a reload, and lost replies when the party takes the last places.
- **Mail** that was queued with no mail settings, and sent after a restart with them.
- **Chromium:** right-to-left and 100-letter names on a phone, the manager's screens on a phone, 1,000 guests at the gate, and whether it knows every time zone in the list. The calendar was also right in four other browser languages and a distant time zone.

I didn't try `stet release`, Docker, backups, a proxy, a disk that's really full, or any browser but Chromium.
