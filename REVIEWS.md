# Reviews

## 2027-01-09, at 62557ea

I read the server and the page, and drove the built program over HTTP and in Chromium. I tried:
- a visitor and a player on game masters' calls, invitations over other people's accounts, and unseating or demoting someone whose page is open
- what a player's live connection gets when a secret or a later entry is saved (nothing), and "Show as" through the chronicle's search, a reload and odd addresses
- two presses of "Approve all" against a withdrawal, and killing the server with a page open
- moving a session under a half-typed or a struck entry, odd points and text, and the calendar's last day
- 600 sessions with 3,000 entries and 100 waiting changes, where the list of rulings took 1.3 s

I found two bugs. The dates below are in 412, and the entries are public.

### Bug 1: Shift+Enter in a reason makes a final ruling
**Input.** The Oars play Autumn, 1–3 Embers, with Tide Guild +6 at the harbor on 1 Embers. The Moths play Midwinter, 1–3 Longnight, with every place ticked. Autumn then gets Gull Runners +9 at the harbor, Reed Clans +9 at Mirefen and Iron Company +9 at Salt Road, and all three wait. In Chromium, the organizer types "Fair enough, but" in the first card's reason, and presses Shift+Enter, as one does for a new line. They then do the same in "Reason for all of these".

**Right answer.** All three still wait. The ticket says "As on a card, Enter in that field rules on nothing", and NOTES.md says that of the group's reason too. A ruling can't be taken back.

**What it did.** On the card it **rejected** the change, with the half-typed reason, and so closed Midwinter. In the group's field it **approved** the other two, and said "Approved 2 changes." Plain Enter ruled on nothing in either field, and nor did Enter with Ctrl, Alt or Meta on a card.

### Bug 2: "Approve all" hands a place over in a way that no card showed
**Input.**
1. The Oars play Autumn, 1–3 Embers, with Tide Guild +6 at the harbor on 1 Embers.
2. The Moths play Midwinter, 1–3 Longnight, with the harbor ticked, and Gull Runners +3 there on 3 Longnight. Tide Guild holds it throughout.
3. Autumn gets Gull Runners +9 at the harbor on 2 Embers. Its card says "Greywater Harbor on 1 Longnight 412: Tide Guild becomes Gull Runners".
4. Autumn gets Reed Clans +12 at the harbor on 2 Embers. Its card says the same, with Reed Clans.
5. The organizer presses "Approve all 2".

**Right answer.** The first is approved, the second is left waiting, and the page says so. Either change alone gives its faction the harbor for all of Midwinter, but together they tie at 12 on 3 Longnight. NOTES.md leaves a change waiting if the older approvals would make it hand a place over "on another day, to another holder", and its open question says the same of two that "tie for a place that each would have won". Rule 5 and README.md agree.

**What it did.** It said "Approved 2 changes.", with no warning. Midwinter now ends with **nobody** holding the harbor. Neither card said so, and nor does either ruling: the later one says that the harbor went to Reed Clans.

It also happens when a second Oars session, on 1–3 Longnight, sends Gull Runners +9 on the 3rd and then Reed Clans +9 on the 1st, and Midwinter has no entry of its own.

### For the owner to decide
I saw each of these. All but the first are named in README.md or NOTES.md.
- **A card shows only the first day on which a place would change hands in a session.** Tide Guild has 9 at Mirefen, and a waiting Gull Runners +9 says "on 1 Longnight: Tide Guild becomes Nobody". Midwinter then scores Gull Runners +1 there on 3 Longnight. The card doesn't change, and approving it gives Mirefen to Gull Runners on that day, which the organizer was never shown. Does rule 5 ask for every day?
- **A second sitting gets round a rejection.** In a closed one-day session, Tide Guild holds the harbor with 6, and the organizer rejects Gull Runners +9. The game master records a new session on that day, which is the form's default, and enters it there. It counts at once, and the closed session shows Gull Runners, with no notice that it was overturned.
- **An open session's game master can undo an approval's effect.** After the rulings in bug 2, the Moths' game master scored Tide Guild +20 on 1 Longnight and had the harbor back, with no ruling. Only a rejection closes the sessions that it names.
- **Back from "Show as" shows secrets.** Go from a session's page to the board, and choose "Show as". One press of Back then puts that session's secrets in front of the players.
- **"Approve all" can reach its size limit well before README.md's 140 changes.** With 600 sessions, 100 large gains in the first one made 3.2 MB of cards, so about 65 would fit. The page says only "the request is too large". Nothing was approved, and a single card still worked.

## 2027-01-09, at 99bddaf

The code is as it was in the review above, so its two bugs still stand. I looked where it didn't, on the built program, over HTTP and in Chromium:
- 24 drawn campaigns of 220 steps, with exposures, strikes, rulings and closings. No call panicked, each form's forecast matched the card that followed, and a player got just the entries that my own model gave them
- half-typed forms through links, Back, a reload, a slow save and a dead server, and saving over another tab's change or a session whose number had been used again
- a double click and a held Enter on "Approve", the date slider held down, Back after signing out, and every main screen on a phone
- two organizers demoting each other at once, a restart with ADMIN_EMAIL naming someone who's disabled or a player, and an open page when its owner is disabled or changes their password
- campaigns that were saved by the two earlier releases (4359380 and a4c1d0a), a call repeated across a crash, a data file cut short, and two servers on one folder
- the pages with 600 sessions, 3,000 entries and 40 large changes, which stayed quick

I found one bug, a small one. The dates below are in 412.

### Bug 3: a secret's words stay on the screen under "Show as"
**Input.**
1. The Oars play Autumn, 1–3 Embers, with a secret Iron Company +3 at the harbor on 1 Embers. The Moths play Midwinter, 1–3 Longnight, with the harbor ticked.
2. The Oars' game master presses Amend on the secret, and changes it to "The harbormaster is their spy", for 7 points. The dialog warns that this would overturn Midwinter.
3. They follow the warning's link to Midwinter, and press Back. The dialog has gone, and a notice quotes what they typed.
4. Without dismissing that, they go to the board, and choose "Show as: Oars see it".

**Right answer.** Nothing of the secret is on the screen. NOTES.md says that "Show as" covers the board, the places and the chronicle, and it's there so that the screen can be turned toward the players.

**What it did.** Under "Standings, as Oars know them", the page still said: **You had typed: “The harbormaster is their spy | 7”**. That stayed through the places and the chronicle, and was there a minute later. The game master can see the notice and dismiss it, and a player's own account is sent nothing.

It also happens with the account in "Expose a secret", and with a next entry that's typed while a slow save is under way ("The form was busy, so it didn't take what you typed: …").

### For the owner to decide
I saw each of these. Each follows from a rule in NOTES.md.
- **A new secret can go straight to players, by an old exposure.** The Moths expose one of the Oars' secrets, which the Oars' game master then strikes. Later they use "Enter again" on it for something else, "The duke is alive", with another faction and "Secret from players" ticked. The Moths' players could read it at once. Neither the struck row nor the dialog said that it had ever been exposed.
- **A past ruling on an exposure shows the secret as it is now.** The organizer approves exposing "They take the light", +7. Its game master amends that to "They murdered the duke", +40, which needs no ruling. Past rulings then shows the new words and points above "Approved by Organizer", with no sign of a change. Does rule 7 cover that?
- **"Show as" names a party while the secrets are still up.** With the server down, choosing "Oars see it" changes the select and the menu, but the board keeps its secrets and later days until the server is back. The heading does still say "secrets and all", and the notice says only that the page couldn't be brought up to date.
- **A secret that was saved as public can't always be hidden again.** Enter in "Gain or loss" saves the entry, and the "Secret from players" box comes after that field. Once another party had played a session that depended on the entry, ticking the box waited for a ruling, and players went on reading it.
