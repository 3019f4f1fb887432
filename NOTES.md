# Notes

## Open questions
None.

## Rules that must always hold
Who may see and do what:
- A **visitor**, or a **player with no seat** in a party, sees nothing of the campaign.
- A **player** sees their own party's sessions, and every party's accepted, public entries up to their own party's date. They also see the secrets that have been exposed by that date. They change nothing.
- A **game master** sees everything. They record and amend the sessions, entries and exposures of the parties that they run, and seat players in those.
- The **organizer** sees everything, sets up the parties, gives out roles, disables and enables people, seats anyone, makes the rulings, and reopens or closes any session. They may run a party too, but can't amend one that they don't run.

The rules:
1. The standings on any day are the sum of the accepted entries up to that day, whatever order they arrived in.
2. A player never receives anything beyond their party's date, even inside a total. Until their party reaches a day on which a secret is exposed, nothing that they're sent depends on that secret or its exposures.
3. Nobody but a party's game master records or amends its sessions, entries and exposures.
4. An entry, an exposure, an amendment or a strike that would overturn something already played waits for the organizer, and the affected sessions are named.
5. Only the organizer rules, and only on the change and the consequences that they were shown.
6. A change that is waiting, rejected or withdrawn changes nothing.
7. The history of an entry or an exposure is never rewritten.
8. Every entry and exposure falls on one of its session's days.
9. Someone whom the organizer has disabled stays disabled until an organizer says otherwise.
10. While a session is closed, nothing that game masters do, in any number of steps, changes who held its places on its days, in truth or as players knew, unless the organizer approves a change that names it. A second sitting on its last day is the one exception.
11. Nothing that a player is sent depends on whether a session is closed.
12. An exposure never changes the true standings, or anyone's board for an earlier day. No secret counts twice, in whatever order exposures arrive.
13. No change is ruled on twice, however often "Approve all" is pressed.
14. "Approve all" leaves every other session's changes waiting.
15. Only pressing a ruling's button makes a ruling. No key in a reason does.
16. In a session that it overturns, an approval changes no ticked place's holder, on any day, except as the organizer was shown.

## Other rules
- "Already played" is who held a session's ticked places on its days, in truth and as players knew, which includes what had been exposed by each day. A change to a total, or to who leads the board, needs no ruling by itself.
- An entry in an open session never waits on account of that session. A closed session's entries can still be added, amended, struck and entered again, but it's protected from them like any other.
- A second sitting is an open session that begins on the day that an earlier one of its party ended, while no other session of that party goes past that day. Its entries don't wait on account of that earlier session. The party's other sessions count like anyone's.
- The organizer may rule on their own party's changes, and reopen its sessions.
- Game masters see each other's secrets, so nobody can run one party and play in another with the same account.
- When a party changes hands, its sessions go with it.
- Making a secret public, or hiding a public entry, is an amendment like any other. If it has to wait, the entry stays as visible as it was.
- An exposure says which secret came out, on which of its session's days, and how, in 1 to 300 characters. The secret may be any party's, and stays its own game master's to change.
- In truth a secret counts from its own day. For players it counts once, from the earliest of its exposures that has effect, and they get it as it now stands.
- An exposure has effect only while its entry counts, is secret, and falls on or before its day. Otherwise it's idle: players get nothing of it, and its session's page tells game masters why.
- An entry's row shows game masters every exposure of it that counts, and marks the idle ones. Whenever Amend or "Enter again" would save a secret on which an exposure has effect, the form says so above its button, with the earliest such exposure's day and party, and says that a different secret needs a new entry.
- Recording an exposure, amending it or entering it again is refused if it would be idle. An idle one can still be struck, still keeps its day in its session, and can be approved if it was waiting.
- Exposures follow the rules here for entries. An amendment changes the day or the account, and never the secret. The organizer is shown the secret as it stands, and a ruling is refused if that has changed since.
- A player's chronicle lists an exposed secret under the day that it came to light, with the day that it happened, and the party and account of each exposure that they've reached. Their own party's exposures are on those sessions' pages. So is their own party's secret, once they've learned it, marked as exposed, though that session's holders stay as they were.
- Players are told which party's entry an exposed secret was, as for a public one.
- A game master's "in secret" counts only what's still hidden on the day shown.
- A waiting change goes on waiting even if it no longer overturns anything. Its entry can't be changed until it's ruled on or withdrawn.
- For each place in each session, a card gives every stretch of days on which the holder would differ. A stretch runs while the old and new holders both stay the same. The forms' warnings, waiting changes and rulings give the same stretches, and a card is out of date if any of its stretches is.
- What players would see is one set of stretches. The truth is another, marked secret, for just the days on which it isn't what players would see. So a day can be in one of each.
- A ruling that was saved before there were stretches gives only the first day of each handover.
- The Rulings page groups the waiting changes by the session that they were made in. The oldest change comes first in its group, and its group first on the page. The menu counts changes.
- A group of two or more offers the organizer "Approve all", with one optional reason of up to 500 characters. It approves the changes that were shown, oldest first, each as a ruling of its own, and says how many. There's no "Reject all".
- "Approve all" passes over a change that has been withdrawn or ruled on, even if it has been sent again, and doesn't touch one that has arrived since.
- It leaves a change waiting, approves the rest and says so, if that change's card is out of date. It does the same if the older approvals would give it a consequence that its card didn't show. That's judged day by day: wherever it would then alter a holder, its card has to have shown that place going to that holder on that day, and not as secret if players could tell.
- Otherwise the older approvals don't hold a change back, even if they leave it less to overturn, or amend or strike the secret that it exposes. Its ruling names what it did overturn.
- A ruling is final, but a rejected, withdrawn or struck entry can be entered again.
- A new session is open. It closes when its party records another, or when the organizer rejects a change that names it. Deleting the later session doesn't reopen it.
- In a campaign that was saved before sessions could close, a session starts closed if its party has recorded a later one, or a rejection has named it.
- Reopening or closing a session changes no entry and no standing, and is refused if the session was amended after the organizer saw it. A reopened session closes again in the same ways, so a party's new session closes all of its open ones.
- A closed session's title and recap can be changed, and more places ticked. Changing its days, unticking a place or deleting it is refused, and nothing of that amendment is saved.
- Recording a session, or amending an open one, never needs a ruling, even if it unticks a place. It can't leave out a day on which one of its entries counts or waits.
- A session lasts at most a year, and names at least one place. It can't be deleted once it has an entry, or a ruling has named it.
- An entry is worth 1 to 99 points, gained or lost. One with no place counts only toward the standing.
- A party that hasn't played is at 1 Thaw 412. Parties can be renamed and handed over, but not removed, and no two share a name.
- Players see which party made a public entry, but nothing of another party's sessions or date, and nothing of rulings.
- A player has one seat. To move, they're first unseated by their game master or the organizer.
- Game masters can see everyone's email address, and can invite players. They can withdraw a player's invitation, unless that player is disabled or has a seat at another table. Organizers can demote or disable each other.
- Someone who's disabled keeps their seat, and has it again once they're enabled.
- "Show as" covers the board, the places and the chronicle. A game master's other screens always show secrets, so nothing links to them meanwhile. The browser's Back can still reach them. If the server can't be reached, the screen stays as it was and says so.
- While "Show as" names a party, no notice quotes anything that was typed. Any notice with a quotation in it is replaced by a line that says that one is hidden, and is back afterward, unless that's dismissed. Other notices appear as usual.
- The bookmarks under the date control give their year when the story, as the reader may know it, spans more than one.
- The timeline opens at the date of the reader's own party, or of the first if they run several. If they have none that has played, it opens at the furthest party's.
- A half-typed entry or exposure, or a ruling's reason, isn't kept on the device, so a reload loses it.
- The sample campaign loads only while there are no parties, and can't be unloaded.
