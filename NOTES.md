# Notes

## Open questions
None.

## Rules that must always hold

### Who may see and do what
- **A visitor** can only join, sign in or reset a password.
- **Someone who has joined** sees nothing of the pool until a manager puts them in a household or gives them a role.
- **A member of a household** sees how full each day is and how many parties wait for it, and their own household's points, guests and waiting parties. They book, rename, move and cancel its guests, and put its parties on a waiting list or take them off. They never see another household's guests, points or waiting parties, or who is waiting.
- **A gate attendant** sees today's guests and whose guests they are, and ticks off arrivals. They see no other day's names, no waiting party, and nobody's points.
- **A manager** sets the season, the daily limit, the steps and each allowance, closes days, and decides who is in which household and who has which role. They see every household's guests and waiting parties, can cancel them or take them off the list, and can work the gate. They can't book, move guests or join a list for a household that they aren't in, though they can put themselves in any.
- An attendant or a manager can be in a household too, and is then one of its members.
- Sending an invitation again never changes anyone's name, household or role.

### Points
- Nobody is charged more points than their screen showed. For a waiting party, that's its ceiling.
- The first guests on a day cost one point each, and each step costs more than the one before.
- A party is counted guest by guest, each at the price of their own place in the day.
- A party never costs more on a quieter day, and splitting it into several bookings saves nothing.
- What a guest cost never changes, even if the steps do.
- Canceling returns exactly what those guests cost, and only once.
- What a household has spent and set aside never exceeds its allowance, and an allowance is never cut below that.
- Only a household's own members spend its points. Joining a waiting list is their consent, and the one way that someone else's action books for them.
- A household books at most 1,000 guests in a season, plus ten for each point of its allowance, counting those who were canceled and those who are waiting. A waiting guest is counted on joining, and not again on getting in, so their party still gets in after an allowance cut has put its household over the limit. A guest who is moved counts again.

### Days
- Nobody is booked past the daily limit.
- Nobody is booked for a day that has passed, is closed or is outside the season.
- Nobody is expected on a closed day: each of its guests has arrived or been refunded.
- A household is told that a closing canceled its guests until that day has passed or it books the day again, whatever season it is.
- A guest who has arrived can't be canceled, and a guest who was canceled can't be ticked off.
- A guest who has arrived or was canceled keeps their name.
- Only an attendant or a manager ticks off a guest, or takes a tick back, and only on the guest's own day. That includes their own household's guests.
- Whenever a tick is taken back, a manager can see who did it, by name and email address, and nothing that anyone does erases that. Only managers see it.

### Moves
- A move cancels some of one day's guests and books the same names on another day, whole or not at all. After a refusal, every guest still has their place, at the price that was paid.
- Only a household's own members move its guests. A manager who isn't one is told why, and may put themselves in it.
- A move returns exactly what those guests cost, once, and never charges more than the screen showed.
- The new day's places go to the guests in the order that they were booked, at its present prices. The points that come back count toward that, and those that are set aside don't.
- Nobody is moved, even by a manager, once their day has passed, or they have arrived, or have been canceled or renamed since they were shown.

### Names
- No saved guest, waiting party or household is lost or stuck because names are compared differently than when it was saved.

### Waiting lists
- A party only joins the list of an open day that it doesn't fit, and is no larger than the daily limit. A household has at most one party waiting for a day.
- Its ceiling is at least one point a guest, and is set aside from the points left until the wait ends.
- Waiting guests take no place, raise no price and aren't on the gate's list.
- No party is left waiting while it could be booked, and none gets in ahead of an earlier one that could have. It could be booked if it fits whole, and its places' present prices come to no more than its ceiling.
- Parties get in as part of the change that cancels or moves guests, or changes the limit or the steps. Guests who are canceled together all leave first.
- A waiting party is booked whole, at most once, and never for more than the ceiling that its own household gave.
- A day's list ends at noon that day by the pool's clock, or when the day is closed or left out of the season. That books nobody, and an ended wait never resumes.
- No mail is sent that names a guest who, when it's tried, no longer has the place that they got.
- Mail that can't be sent never delays or undoes anything else.

### Seasons
- The season's dates include every guest who is booked in it, so they can't be changed to leave one out.
- A season can't take in a day that had an earlier season's guests.
- The next season only starts once this one is over. Each household then has its whole allowance again.

## Other rules that a user would notice
- "Today" is the date in the pool's time zone, which the manager sets with the season.
- A day that has filled further only asks again if the party would cost more than the screen showed. If it would cost less, the household pays less.
- An open booking sheet remembers the last price that was accepted, even while its day is full, closed or out of season, and asks before it goes above that.
- Names that are typed in the booking sheet follow it from day to day, but don't survive a reload.
- A party is booked whole or not at all, and every guest needs a name.
- A guest's or a household's new name needs one visible letter or decimal digit, of any script. It may hold no line break, including U+2028 and U+2029, and no other control character but a tab. Otherwise the whole request is refused, with the reason.
- A name that's already saved needn't meet that rule until it's changed, and stops nothing else from being done for that guest or household. A guest who is moved keeps it.
- A household can't have the same name twice on one day, so two parents can't both book Grandma. That includes its waiting guests.
- Two guests' or households' names are the same if they differ only in spaces, capitals or invisible characters. ' ’ ‘ ʼ ´ \` and ＇ are one apostrophe, and I, i, İ and ı are one letter. Other accents and punctuation count.
- Saved guests, waiting parties and households whose names have come to count as the same keep those names. Such guests can move together from their day, and such a party gets in whole. One of those names can be kept or respelled, but not made to read like the other. Beside "MaryAnn", "Mary Ann" can become "Mary ann", but not "maryann".
- The gate's search and the booking sheet's suggestions match part of a name, and ignore accents. They don't decide whether two names are the same.
- A household can rename a guest, or swap them for another, at the same price until they arrive or their day ends. The server also lets a manager rename one who never came, though the page has no button for it.
- A household can cancel a guest who hasn't arrived, at no cost, until their day ends at the pool.
- A move is refused for a day on which the household has one of those names, booked or waiting. The calendar gives no price for such a day. A party that doesn't fit isn't put on the waiting list.
- Moved guests are noted as canceled and booked by whoever moved them, even if they had got in from the waiting list. Nobody is mailed about a move.
- An open move sheet keeps the guests as they were shown. If one who is chosen arrives, or is canceled or renamed, it says so, and moves nobody until they're left out or the list is updated. It asks about a higher price as the booking sheet does.
- A move is paid for before waiting parties take the old places. If the household's own party then gets in below its ceiling, more points are left than the sheet showed.
- A place that's given back goes to the waiting list first, and to anyone if no party there can take it. The next guest's price goes by how many guests the day has now.
- The sheet suggests a ceiling of what the day's last places would cost the party. A ceiling that's typed is for that day and that size of party.
- If a day fills while its sheet is open, the sheet asks before it lets the party join the list. If places open, it asks before it books for more than the ceiling that it showed.
- A waiting party that's passed over keeps its turn, even if the daily limit is lowered below its size. It can't be changed, except by leaving and joining at the back.
- Taking a party off the list after it has been booked is refused, with the reason, and cancels nobody.
- Guests who get in are ordinary guests, noted as booked from the waiting list. Each member who can sign in then gets one mail, with the day, the names, the cost and how to cancel. It's tried until that day has passed, and is dropped for someone who has since left the household or been disabled.
- Each try at that mail names those of the party who still have the place that they got, by their present names, and gives what just those cost. If none has, nothing is sent. A guest who has arrived still has their place, and one who was moved away and back has a new one.
- A mail that has gone isn't corrected. If the relay takes one and doesn't confirm it, it's sent again with the same id, even if its text has changed.
- A household sees why a wait ended until its day has passed, even if it joins again, and gets no mail. It sees nothing if one of its own members took the party off, even one who is a manager.
- A new time zone moves noon for the parties that are still waiting.
- A guest who never came still costs their points. A manager can cancel them afterward, until the next season starts.
- Booking suggests a cheaper day if there's one within a week. The "best days" are the month's cheapest weekday and weekend day, and of equals the quietest.
- A day of the calendar says how many parties wait, as "2 wait" on a phone, and gives your own party's turn. A full day can be opened while its list can be joined.
- No word on a day of the calendar is cut short, from 320 pixels up. The water stays below the text, and a week grows to fit a closed day's reason, which a phone shows only once the day is opened.
- If a season spans two years, every month's tab has its year. Tabs that don't fit one row wrap onto more.
- Lowering the daily limit cancels nobody. A day that's over the new limit is full.
- Closing a day cancels and refunds every guest who hasn't arrived. Their households see why on "Book" and "Our guests", and get no mail. Reopening the day doesn't book them again.
- The manager's page for a day lists its ticks taken back, if there are any. It has a line for each guest and each person who did it, latest first, with when they last did and the guest's name and fate as they are now. A day that's no longer on the calendar keeps its page, at an address such as /days/2027-03-01.
- A manager sees those guests marked on their household's list for the season. Unticking a guest who has no tick records nothing.
- Once a guest's present name has been on the gate's list for ten seconds, the first tick is saved. A sooner one may be stopped once, with the reason. A tick on a name that's no longer the guest's is refused.
- A tick can't be taken back on a closed day. A manager reopens the day, the tick is taken back, and closing the day again refunds the guest.
- A guest whom an earlier release left on a closed day isn't refunded automatically. Their household can cancel them until the day ends, and a manager afterward.
- Unused points don't carry over to the next season. The allowance does, including any points that a manager added.
- A manager can end a season early by moving its last day into the past, if no guest is left out. Starting the next renews every allowance, and can't be undone.
- No two households have the same name. One can be removed only if it has no members, has never booked and isn't waiting.
- An address that's already invited can't be invited again, whatever its capitals. A manager chooses "Send the invitation again", which mails a new link and ends the old one. That's refused once the person has accepted or the invitation is withdrawn, and while they're disabled.
- Guests, waiting parties and points belong to the household, and stay there if the person who booked them leaves it.
- A season is at most 366 days long. A day takes at most 1,000 guests and 5 steps, a guest costs at most 100 points, and an allowance is at most 100,000.
