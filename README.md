# Saltmarch Standings

A shared scoreboard for a campaign that several game masters run in one world. Each scores faction gains and losses against the story's calendar, and each party sees the standings as of its own day. An entry that would overturn something already played waits for the organizer's ruling.

    ADMIN_EMAIL=you@example.com ADMIN_PASSWORD=… stet run --watch    # then open http://127.0.0.1:8081
    stet test

Both need Node 22.15 or later. Those two settings add the organizer. Sign in, and under Parties either load the sample campaign or add your own. Everyone else creates an account or is invited, and `stet run` prints the mail that it would send. The organizer makes some of them game masters, who then seat their players.

## The world
The Saltmarch has six factions and six places (share/world.stet). Its year has eight months of thirty days, and the story opens on 1 Thaw 412 (share/calendar.stet).

- A faction's **standing** is the sum of its points so far.
- It **holds a place** while it has at least 5 points there, and more than any other. A tie goes to nobody.
- A **session** covers some days, and names the places where it mattered who was in charge. A party's date is the furthest day that it has played.
- A secret comes to light by an **exposure**, which any game master can record in one of their own sessions. In truth the secret still counts from its own day. For players it counts from its earliest exposure, once their party has reached that day.
- A change **needs a ruling** if it would alter who held one of a session's places on one of its days, either in truth or as far as players knew by then. Its **card** gives every stretch of days on which the holder would differ.
- The organizer can **approve all** of a session's waiting changes in one go. One that would then overturn something that its card didn't show is left waiting, and the page says so.
- A session **closes** when its party records another, or when the organizer rejects a change that names it. Its days and ticked places are then fixed, and it's protected from its own entries too. The organizer can reopen it, or close it sooner.

**An open session is its game master's to rewrite.** They can move it, untick its places or change who held them, with no ruling. If it begins on the day that an earlier session ended, and none of the party's others goes past that day, it's a **second sitting**, and they can also change who held a place on that day. They can move an open session back to make it one.

**An exposure belongs to its entry, and not to its words.** The program can't tell a new secret from an old one reworded. So if an exposed entry is amended or entered again, players get whatever it now says, and a different secret needs a new entry. The entry's row lists its exposures, and the form warns of this. For the same reason, a past ruling on an exposure shows the secret as it now stands, and not as the organizer saw it.

NOTES.md has who may do what, and the finer rules.

## What's proved, and what's only tested
The proofs are about the server and the sums. For every rule, the page is only tested: what it draws, what its forms send, and which key or button sends them. So are the words of each refusal. What's said here of changing an entry goes for an exposure too.

| Rule | Proved | Only tested |
|-|-|-|
| Standings are the accepted entries up to the day, in any order | A reader is sent every accepted entry that they may know, once each, and no other. A party's date is the furthest day that it has played. A seated player or a game master is never refused their own view. Given those entries and a day, the totals, the board's order, and each place's holder and influence are right | That the page gives the sums those entries and the chosen day. The order of level factions, the strips of who held a place when, and the day that a game master's board opens on |
| A session shows who held its places | A session is sent as it was saved. It comes with the holders on the day before it and on its last day, its own scores, and the secrets that were exposed in it, all as the reader may know them | |
| Players get no hidden secrets, and nothing beyond their date | The story, a session's page and the list of sessions give a player the same reply, or the same refusal, whatever is hidden from them. That covers later entries, secrets that they haven't seen exposed, later or idle exposures, waiting changes, histories, rulings, which sessions are closed, and other parties' sessions and seats | That players can call no other query of the campaign, and that refusing a change gives nothing away. That a game master's "Show as" links to no secret, and that no notice quotes their typing meanwhile |
| An exposed secret counts once, from the day that it came out | Players count it once, from its earliest exposure that has effect, in whatever order those arrived. They're sent the day that it happened, and the day and account of each exposure that they've reached, with no link to another party's session. Changing an exposure never alters a true score, which secret it's about, or what players count before the earlier of its old and new days | The parties' names, the list of secrets to pick from, why an exposure is idle, the exposures on an entry's row, the form's warning that players will get a secret, that the organizer is shown the right secret, and a game master's "in secret" |
| Game masters amend only their own sessions | Nobody changes the sessions or entries of a party that they don't run, apart from the organizer's rulings, closings and reopenings. Only the organizer rules or sets up parties, and only they or a party's game master change its seats | |
| What a game master sends is what's saved | A new entry or session, an amendment to an entry, a strike and a deletion are saved as they were sent. An amendment never brings back an entry that doesn't count. The last step of saving refuses a change to an entry only if it's another party's, is off the session's days, already has a change waiting, would change what it's about, or would make an idle exposure | That no earlier step refuses a fair change. That an amended session, or an entry that's entered again, is saved as it was typed |
| What's been played isn't overturned without a ruling | No call changes who held a session's ticked places on its days, in truth or as players knew, unless it's an approval that names that session. The exception is an entry in an open session, which can change that session, and any whose second sitting it is. A change waits only if it would overturn a session, and just those sessions are named | That the organizer's list has every waiting change, and the form's warning |
| A closed session can't be sidestepped | However many calls are made, a closed session keeps its days, its ticked places and who held them. The exceptions are an approval that names it, and its last day during a second sitting. Only an organizer reopens one. A new session is open, and closes just its party's others. A rejection closes just the sessions that it names. Closing or reopening one changes nothing else, and deleting one reopens none | That its title and recap can still change, and more places be ticked. That nothing else closes a session, which ones start closed in an older campaign, and who last reopened one |
| The organizer rules on what they were shown | Approving a card makes just the change on it, and overturns just the sessions that it names, apart from any that the entry could change with no ruling. In the sessions that it overturns, if a ticked place gets another holder on any day, the card showed that place going to that holder on that day, and not as secret if players could tell | That a card's lines are joined into whole stretches, and give the right old holder. That a card's ruling is saved and shown with the same lines, and that older rulings read as they did. That a rejection or a withdrawal from an out-of-date screen is refused. That only a button makes a ruling |
| "Approve all" rules on nothing twice, and on no other session's changes | It changes nothing but that session's waiting changes. Each one that it approves was on a card, was still waiting, and gets one ruling, with the group's reason. Each place, day and new holder that a ruling lists was on its card. Each session that's overturned is named by one of the rulings, unless these entries could change it with no ruling. In those sessions, if a ticked place ends with another holder on any day, one of the approved cards showed that, and not as secret if players could tell. If the reply says that none was left waiting, it approved all that were shown and still waited | That it goes oldest first, which changes it leaves waiting, the numbers in the reply, and the groups |
| A waiting or rejected change changes nothing | Waiting, rejecting and withdrawing leave every entry counting as it did, and an approval changes only its own. A struck entry says what it last counted as. No call rewrites an entry's history | That the history and a session's entries are listed as they were saved |
| An entry falls on one of its session's days | No call leaves an entry, or a waiting change, outside its session's days | |
| Whoever the organizer disables stays disabled | Only an organizer disables or enables anyone, or withdraws a disabled person's invitation. Withdrawing an invitation is the only way to remove an account | That inviting them again, joining or resetting a password doesn't let them in |

**Where the proofs stop.**
- They trust the store to keep its tables, and the sign-in to say who is calling and in what role. They say nothing of a call that panics.
- Some assume that the saved campaign is sound: each entry fits its session, each entry and seat has a party, and only a session that exists is marked closed. A new campaign is proved sound, and so is one after any call. At a start, a release checks all but the last of those.
- An older campaign's entries are proved to be read with the same scores and outcomes. Their authors and times aren't covered.
- Nothing hides from a player how long a reply takes, or what they can guess when news that they expected is held for a ruling.

**Checked as it runs.** Every save also passes src/rules.stet, which has the rules about who may change what, the history, what's been played, closed sessions and a session's days. That only game masters set someone else's name is checked there, and isn't proved.

**The tests.** A plain model (src/model.tests) follows drawn campaigns, in which sessions, entries and exposures come, change and go, and sessions close and reopen, both on the store and through the server. It checks each card's stretches day by day, and follows "Approve all" through the server alone. The request search never gets a ruling or a withdrawal to save, since it can't quote a waiting change. It seldom deletes a session, since the one that it knows has closed by then. So each of those runs through the server goes on until every kind of change has been saved. The search also doesn't load the sample, withdraw an invitation or set a password, which have scenes. Two scenes measure the timeline, and need Chromium. Scenes also cover races, lost replies, crashes and a start on an older campaign, and test/long_campaign.py plays 600 sessions through the built server, exposes every secret twice, and then times a backlog of rulings over a full calendar, and approves it in one go.

"Approve all" sends its cards back, and the server takes at most 2 MB in a request. In that campaign of nearly 1,000 sessions, that's about 115 changes in one group. It can be under half that if they're large gains early in the story. A larger group is refused whole, and its cards still work.

## The code
Start at src/state.stet. Its campaign tables are private to that module, so every query has to go through src/access.stet, and every change through src/changes.stet and src/rules.stet. An entry holds a score or an exposure (src/fact.stet), so the two share their table, their history and their rulings. src/knowledge.stet works out what players know, and src/canon.stet finds what a change would overturn. src/meaning.stet states the rules for the proofs, and src/secrecy.stet has those about what players are sent. The page is in site/, and share/ has what both sides use. Run `stet accept` after changing a saved type.

The chronicle is an extra/data_table, and a secret is picked with a widgets/combobox. The people, sessions and entries are plain lists, since they have no columns to sort. The tables aren't server/private_rows, which go by a row's owner, where an entry's secrecy goes by its flag and its date.

## Putting it online
Stet's pages are experimental.

On a campaign that was saved before sessions could close, the first start closes those that have been played (NOTES.md). One that was saved before there were exposures opens unchanged, but its entries are stored in a new form from then on. One that was saved before cards gave stretches opens unchanged too, and its past rulings give only the first day of each handover. In each case, back it up first, since an earlier release won't start on it afterward.

For a hosting service, run `stet release --verify --target x86_64-linux-gnu` and then `stet deploy docker`, which adds a Dockerfile and out/backup. Ship everything in out/, and give it these settings. `stet doc DEPLOY BACKUPS` has the rest.
- HOST=0.0.0.0 serves other machines, and PORT is 8080 by default. HOSTS lists the names that people call it by, separated by commas, such as notes.example.com or a router's nas.lan or nas.fritz.box. The server refuses any other, apart from an address or a local name such as localhost.
- STET_BEHIND_PROXY=https says that a proxy in front of it handles TLS. With no proxy, as on a local network, set it to `none`. Passwords and cookies then travel unencrypted.
- DATA is the folder that it saves in, which has to be on a disk that lasts. After the first start, set DATA_THERE=1, so that it won't start empty if that disk is missing. Back it up with `out/backup --from FOLDER --to NEW_FOLDER`, and never with cp.
- ADMIN_EMAIL and ADMIN_PASSWORD add an organizer. Use an address that's yours, since its mail can reset the password. If no organizer can sign in, a new address adds another.
- SMTP is the mail relay's HOST:PORT, and SMTP_LOGIN is user:password@HOST if it needs a login. MAIL_FROM is the sender's address, and SITE_URL is where a mail's links lead.
