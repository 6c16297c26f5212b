# Notes

## Open questions
None.

## Rules that must always hold

### Who may see and do what
- **A visitor** can only join, sign in or reset a password. Someone who has joined sees nothing of the pool until a manager puts them in a household or gives them a role.
- **A member of a household** sees how full each day is and how many parties wait for it, and their own household's points, guests and waiting parties. They book, rename, move and cancel its guests, and put its parties on a waiting list or take them off. They never see another household's guests, points or waiting parties, or who is waiting.
- **A gate attendant** sees today's guests and whose guests they are. They see no other day's names, no waiting party, and nobody's points.
- **A manager** sets the season, the daily limit, the steps and each allowance, closes days, and decides who is in which household and who has which role. They see every household's guests and waiting parties, and can cancel them or take them off the list.
- **Only a household's own members spend its points,** by booking, moving guests or joining a list. Joining is their consent, and the one way that someone else's action books for them. A manager who isn't a member is refused with the reason, but may put themselves in any household. An attendant can be a member too.
- **Only an attendant or a manager ticks off a guest,** or takes a tick back, and only on the guest's own day. That includes their own household's guests.
- Whenever a tick is taken back, a manager can see who did it, by name and email address, and nothing that anyone does erases that. Only managers see it.
- Sending an invitation again never changes anyone's name, household or role.

### Points
- Nobody is charged more points than their screen showed, for a booking or a move. For a waiting party, that's its ceiling.
- The first guests on a day cost one point each, and each step costs more than the one before.
- A party is counted guest by guest, each at the price of their own place in the day. So it never costs more on a quieter day, and splitting it into several bookings saves nothing.
- What a guest cost never changes, even if the steps do. Canceling or moving them returns exactly that, and only once.
- What a household has spent and set aside never exceeds its allowance, and an allowance is never cut below that.
- A household books at most 1,000 guests in a season, plus ten for each point of its allowance, counting those who were canceled and those who are waiting. A waiting guest is counted on joining, and not again on getting in, so their party still gets in after an allowance cut has put its household over the limit. A guest who is moved counts again.

### Days
- Nobody is booked past the daily limit, or for a day that has passed, is closed or is outside the season.
- Nobody is expected on a closed day. Closing it cancels and refunds every guest who hasn't arrived, and reopening it doesn't book them again.
- A household whose guests a closing canceled sees why on "Book" and "Our guests", until that day has passed or it books the day again, whatever season it is. It gets no mail.
- A guest who has arrived can't be canceled, and a guest who was canceled can't be ticked off. Both keep their names.

### Moves
- A move cancels some of one day's guests and books the same names on another day, whole or not at all. After a refusal, every guest still has their place, at the price that was paid.
- The new day's places go to the guests in the order that they were booked, at its present prices. The points that come back count toward that, and those that are set aside don't.
- Nobody is moved, even by a manager, once their day has passed, or they have arrived, or have been canceled or renamed since they were shown.

### Names that an earlier release saved
- No saved guest, waiting party or household is lost or stuck because the rules for names have changed. Each keeps its name, even one that can't be read or that now counts as the same as another. Such guests can move, alone or together, and such a party gets in whole.
- Today's rules apply once the name is changed. One of a pair that now counts as the same can be respelled, but not made to read like the other. Beside "MaryAnn", "Mary Ann" can become "Mary ann", but not "maryann".

### Waiting lists
- A party only joins the list of an open day that it doesn't fit, and is no larger than the daily limit. A household has at most one party waiting for a day.
- Its ceiling is at least one point a guest, and is set aside from the points left until the wait ends.
- Waiting guests take no place, raise no price and aren't on the gate's list.
- No party is left waiting while it could be booked, and none gets in ahead of an earlier one that could have. It could be booked if it fits whole, and its places' present prices come to no more than its ceiling.
- Parties get in as part of the change that cancels or moves guests, or changes the limit or the steps. Guests who are canceled together all leave first, and a place that no party can take is open to anyone.
- A waiting party is booked whole, at most once, and never for more than the ceiling that its own household gave.
- A day's list ends at noon that day by the pool's clock, or when the day is closed or left out of the season. That books nobody, and an ended wait never resumes.

### The mail when a party gets in
- Each member who can sign in gets one mail, with the day, the names, the cost and how to cancel. It's tried until that day has passed, and is dropped for someone who has since left the household or been disabled.
- Each try names just those of the party who still have the place that they got, by their present names, and gives what just those cost. If none has, nothing is sent. A guest who has arrived still has their place, and one who was moved away and back has a new one.
- A mail that has gone isn't corrected. If the relay takes one and doesn't confirm it, it's sent again with the same id, even if its text has changed.
- Mail that can't be sent never delays or undoes anything else.

### Seasons
- The season's dates include every guest who is booked in it, so they can't be changed to leave one out.
- A season can't take in a day that had an earlier season's guests.
- The next season only starts once this one is over, and that can't be undone. Each household then has its whole allowance again, including any points that a manager added. Unused points don't carry over.

## Other rules that a user would notice

### Booking, canceling and renaming
- "Today" is the date in the pool's time zone, which the manager sets with the season. A new zone moves noon for the parties that are still waiting.
- A party is booked whole or not at all. The next guest's price goes by how many guests the day has now.
- The booking sheet and the move sheet only ask again if the party would cost more than was last accepted, which they remember even while the day is full, closed or out of season. If it would cost less, the household pays less.
- Names that are typed in the booking sheet follow it from day to day, but don't survive a reload.
- Booking suggests a cheaper day if there's one within a week. The "best days" are the month's cheapest weekday and weekend day, and of equals the quietest.
- Until a guest arrives or their day ends, their household can cancel them at no cost, or rename or swap them at the same price.
- A guest who never came still costs their points. A manager can cancel them afterward, until the next season starts. The server also lets a manager rename them, though the page has no button for it.
- Guests, waiting parties and points belong to the household, and stay there if the person who booked them leaves it.

### Names
- A guest's or a household's new name needs one visible letter or decimal digit, of any script. It may hold no line break, including U+2028 and U+2029, and no other control character but a tab. Otherwise the whole request is refused, with the reason.
- In comparing names, invisible characters don't count either. ' ’ ‘ ʼ ´ \` and ＇ are one apostrophe, and I, i, İ and ı are one letter. Other accents and punctuation count.
- The gate's search and the booking sheet's suggestions match part of a name, and ignore accents. They don't decide whether two names are the same.

### Moves
- The calendar gives no price for a day on which the household has one of the guests' names, booked or waiting. A party that doesn't fit isn't put on the waiting list.
- Moved guests are noted as canceled and booked by whoever moved them, even if they had got in from the waiting list. Nobody is mailed about a move.
- An open move sheet keeps the guests as they were shown. If one who is chosen arrives, or is canceled or renamed, it says so, and moves nobody until they're left out or the list is updated.
- A move is paid for before waiting parties take the old places. If the household's own party then gets in below its ceiling, more points are left than the sheet showed.

### Waiting lists
- The sheet suggests a ceiling of what the day's last places would cost the party. A ceiling that's typed is for that day and that size of party.
- If a day fills while its sheet is open, the sheet asks before it lets the party join the list. If places open, it asks before it books for more than the ceiling that it showed.
- A waiting party that's passed over keeps its turn, even if the daily limit is lowered below its size. It can't be changed, except by leaving and joining at the back.
- Guests who get in are ordinary guests, noted as booked from the waiting list. Taking their party off the list is then refused, with the reason, and cancels nobody.
- A household sees why a wait ended until its day has passed, even if it joins again, and gets no mail. It sees nothing if one of its own members took the party off, even one who is a manager.

### The calendar
- A day says how many parties wait, as "2 wait" on a phone, and gives your own party's turn. A full day can be opened while its list can be joined.
- No word on a day is cut short, from 320 pixels up. The water stays below the text, and a week grows to fit a closed day's reason, which a phone shows only once the day is opened.
- If a season spans two years, every month's tab has its year. Tabs that don't fit one row wrap onto more.

### The gate
- Once a guest's present name has been on the gate's list for ten seconds, the first tick is saved. A sooner one may be stopped once, with the reason. A tick on a name that's no longer the guest's is refused.
- A tick can't be taken back on a closed day. A manager reopens the day, the tick is taken back, and closing the day again refunds the guest.
- The manager's page for a day lists its ticks taken back, if there are any. It has a line for each guest and each person who did it, latest first, with when they last did and the guest's name and fate as they are now. A day that's no longer on the calendar keeps its page, at an address such as /days/2027-03-01.
- A manager sees those guests marked on their household's list for the season. Unticking a guest who has no tick records nothing.

### Managing
- Lowering the daily limit cancels nobody. A day that's over the new limit is full.
- A guest whom an earlier release left on a closed day isn't refunded automatically. Their household can cancel them until the day ends, and a manager afterward.
- A manager can end a season early by moving its last day into the past, if no guest is left out.
- A household can be removed only if it has no members, has never booked and isn't waiting.
- An address that's already invited can't be invited again, whatever its capitals. A manager chooses "Send the invitation again", which mails a new link and ends the old one. That's refused once the person has accepted or the invitation is withdrawn, and while they're disabled.
- A season is at most 366 days long. A day takes at most 1,000 guests and 5 steps, a guest costs at most 100 points, and an allowance is at most 100,000.
