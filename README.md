# Saltmarch Standings

A shared scoreboard for a campaign that several game masters run in one world. Each scores faction gains and losses against the story's calendar, and each party sees the standings as of its own day. An entry that would overturn something already played waits for the organizer's ruling.

    ADMIN_EMAIL=you@example.com ADMIN_PASSWORD=… stet run --watch    # then open http://127.0.0.1:8081
    stet test

Both need Node 22.15 or later. Those two settings add the organizer. Sign in, and under Parties either load the sample campaign or add your own. Everyone else creates an account or is invited, and `stet run` prints the mail that it would send. The organizer makes some of them game masters, who then seat their players.

## The world
The Saltmarch has six factions and six places (share/world.stet). Its year has eight months of thirty days, and the story opens on 1 Thaw 412 (share/calendar.stet).

- A faction's **standing** is the sum of its points so far.
- It **holds a place** while it has at least 5 points there, and more than any other. A tie goes to nobody.
- A **session** covers some days, and names the places where it mattered who was in charge. A party's date is the furthest day that it has played.
- A secret comes to light by an **exposure**, which any game master can record in one of their own sessions. In truth the secret still counts from its own day. For players it counts from its earliest exposure, once their party has reached that day.
- A change **needs a ruling** if it would alter who held one of a session's places on one of its days, either in truth or as far as players knew by then.
- The organizer can **approve all** of a session's waiting changes in one go. One that would then overturn something that its card didn't show is left waiting, and the page says so.
- A session **closes** when its party records another, or when the organizer rejects a change that names it. Its days and ticked places are then fixed, and it's protected from its own entries too. The organizer can reopen it, or close it sooner.

**An open session is its game master's to rewrite.** They can move it, untick its places or change who held them, with no ruling. If it begins on the day that an earlier session ended, and none of the party's others goes past that day, it's a **second sitting**, and they can also change who held a place on that day. They can move an open session back to make it one.

NOTES.md has who may do what, and the finer rules.

## What's proved, and what's only tested
What this says of changing an entry goes for an exposure too.

| Rule | Proved | Only tested |
|-|-|-|
| Standings are the accepted entries up to the day, in any order | The story that a reader is sent has every accepted entry that they may know, once each, and nothing else. A party's date is the furthest day that it has played. A seated player or a game master is never refused their own view. For any list of scores: the totals, the board's order, the places in each row, and each faction's influence in a place | That the page passes that list and the chosen day to those sums, and what it draws. The order of level factions, the strips of who held a place when, and the day that a game master's board opens on |
| A session shows who held its places | It's sent as it was saved, with the holders on its eve and on its last day, its own scores, and the secrets that were exposed in it, all as the reader may know them | What the page draws |
| Players get no hidden secrets, and nothing beyond their date | The story, a session's page and the journals send a player the same reply, or the same refusal, whatever is hidden from them: later entries, secrets that they haven't seen exposed, later or idle exposures, waiting changes, histories, rulings, which sessions are closed, and other parties' sessions and seats | That players can call no other query of the campaign, and that no refusal of a change gives anything away. Those tests compare every route's bytes with and without a hidden entry, exposure, amendment, strike, withdrawal, ruling, session, closing or reopening |
| An exposed secret counts once, from the day that it came out | Players count it from its earliest exposure that has effect, in whatever order they arrived, and never more often than it happened. They're sent the day that it happened, and the day and account of each exposure that they've reached, with no link to another party's session. A change to an exposure alters no true score, and nothing that players count on a day before both its old day and its new one. The scores that are protected "as players knew" are the ones that they're sent. An exposure never changes which secret it's about | The parties' names, the list of secrets to pick from, why an exposure is said to be idle, that the organizer is shown the right secret, a game master's "in secret", and what the page draws |
| Game masters amend only their own sessions | For every mutation. So are that only the organizer rules or sets up parties, and that only they or a party's game master change its seats. A new entry or session, an amendment to an entry, a strike and a deletion are saved as they were sent. An amended session, or an entry that's entered again, is saved as the reply says. An amendment never brings back an entry that doesn't count. The store refuses a change to an entry only if it's another's, is off the session's days, already has one waiting, would change what it's about, or would make an idle exposure | The words of each refusal, that a fair change gets as far as the store, that those two replies are what was typed, and that each form sends its values |
| What's been played isn't overturned without a ruling | For every mutation: each session still stands, in truth and as players knew it, unless the organizer has just approved each change that was made, and one of those rulings names that session. The exceptions are for an entry in an open session: that session, and any whose second sitting it is. A change waits only if it would overturn a session, and just those sessions are named | That the organizer's list has every waiting change, that the places, days and holders that were found are copied to the screen, and the form's warning |
| A closed session can't be sidestepped | Through any number of mutations, while a session is closed, it keeps its days and its ticked places, and who held them, in truth and as players knew it. The exceptions are an approval that names it, and its last day during a second sitting. Only an organizer reopens one. A new session is open, and closes just its party's others. A rejection closes just the sessions that it names. Closing or reopening one changes nothing else, and deleting one reopens none | That a closed session's title and recap can still change, and more places be ticked. That no other mutation closes a session, and which ones start closed in an older campaign. The words of the refusals, who last reopened it, and what the page shows |
| The organizer rules on what they were shown | An approval on a card makes just the change that was shown, and overturns just the sessions that were named, with the same exceptions | That a rejection or a withdrawal from an out-of-date screen is refused |
| "Approve all" rules on nothing twice, and on no other session's changes | It changes nothing but that session's waiting changes. Each one that it approves was on a card, hasn't been settled since, and gets one ruling, with the group's reason. Each handover in that ruling was on its card, with the same session, place, day and new holder, and wasn't shown as a secret if it's open. Each session that's overturned is named by one of the rulings, with the same exceptions. If the reply says that none was left waiting, all that were shown and still waited have been approved | That it goes oldest first, that it leaves a change waiting just when NOTES.md says, the numbers in the reply, the groups, and that the page sends the cards that it shows |
| A waiting or rejected change changes nothing | Waiting, rejecting and withdrawing leave every entry counting as it did, and approving changes only that one. A struck entry says what it last counted as. No mutation rewrites an entry's history | The history screens, and each entry's row in its session |
| An entry falls on one of its session's days | For every mutation, and for a waiting change too | The words of the refusal |
| Whoever the organizer disables stays disabled | Only an organizer's call disables or enables anyone, or withdraws a disabled person's invitation. No other code does those, or removes an account | That inviting them again, joining or resetting a password doesn't let them in, and which controls are offered |

**Where the proofs stop.** They take the store's word for its tables, and the sign-in's for who is calling and their role. They say nothing of a call that panics. Some rest on every entry's fitting its session, and on every entry's and seat's having a party. Both are proved of a new campaign and of every mutation, and a release checks them on the rows that it starts with. That an older campaign's entries are read with the same scores and outcomes is proved, and their authors and times aren't covered. That a new session is open rests on only existing sessions' having closed, which is proved in the same way, but isn't checked at a start. They cover what a player's account is sent, and not a game master's screen, so that "Show as" links to no secret is only tested. Nothing hides from a player how long a reply takes, or what they can guess when news that they expected is held for a ruling.

**Checked as it runs.** Every save also passes src/rules.stet, which has the rules about who may change what, the history, what's been played, closed sessions and a session's days. That only game masters set someone else's name is checked there, and isn't proved.

**The tests.** A plain model (src/model.tests) follows drawn campaigns, in which sessions, entries and exposures come, change and go, and sessions close and reopen, both on the store and through the server. It follows "Approve all" through the server alone. The request search never gets a ruling or a withdrawal to save, since it can't quote a waiting change. It seldom deletes a session, since the one that it knows has closed by then. So each of those runs through the server goes on until every kind of change has been saved. The search also doesn't load the sample, withdraw an invitation or set a password, which have scenes. Two scenes measure the timeline, and need Chromium. Scenes also cover races, lost replies, crashes and a start on an older campaign, and test/long_campaign.py plays 600 sessions through the built server, exposes every secret twice, and then times a backlog of rulings over a full calendar, and approves it in one go.

"Approve all" sends its cards back, and the server takes at most 2 MB in a request. In that campaign of nearly 1,000 sessions, that's about 140 changes in one group. A larger group is refused whole, and its cards still work.

## The code
Start at src/state.stet. Its campaign tables are private to that module, so every query has to go through src/access.stet, and every change through src/changes.stet and src/rules.stet. An entry holds a score or an exposure (src/fact.stet), so the two share their table, their history and their rulings. src/knowledge.stet works out what players know, and src/canon.stet finds what a change would overturn. src/meaning.stet states the rules for the proofs, and src/secrecy.stet has those about what players are sent. The page is in site/, and share/ has what both sides use. Run `stet accept` after changing a saved type.

The chronicle is an extra/data_table, and a secret is picked with a widgets/combobox. The people, sessions and entries are plain lists, since they have no columns to sort. The tables aren't server/private_rows, which go by a row's owner, where an entry's secrecy goes by its flag and its date.

## Putting it online
Stet's pages are experimental.

On a campaign that was saved before sessions could close, the first start closes those that have been played (NOTES.md). One that was saved before there were exposures opens unchanged, but its entries are stored in a new form from then on. In both cases, back it up first, since an earlier release won't start on it afterward.

For a hosting service, run `stet release --verify --target x86_64-linux-gnu` and then `stet deploy docker`, which adds a Dockerfile and out/backup. Ship everything in out/, and give it these settings. `stet doc DEPLOY BACKUPS` has the rest.
- HOST=0.0.0.0 serves other machines, and PORT is 8080 by default. HOSTS lists the names that people call it by, separated by commas, such as notes.example.com or a router's nas.lan or nas.fritz.box. The server refuses any other, apart from an address or a local name such as localhost.
- STET_BEHIND_PROXY=https says that a proxy in front of it handles TLS. With no proxy, as on a local network, set it to `none`. Passwords and cookies then travel unencrypted.
- DATA is the folder that it saves in, which has to be on a disk that lasts. After the first start, set DATA_THERE=1, so that it won't start empty if that disk is missing. Back it up with `out/backup --from FOLDER --to NEW_FOLDER`, and never with cp.
- ADMIN_EMAIL and ADMIN_PASSWORD add an organizer. Use an address that's yours, since its mail can reset the password. If no organizer can sign in, a new address adds another.
- SMTP is the mail relay's HOST:PORT, and SMTP_LOGIN is user:password@HOST if it needs a login. MAIL_FROM is the sender's address, and SITE_URL is where a mail's links lead.
