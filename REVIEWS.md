# Reviews

## 2027-01-09, at 62557ea

I read the server and the page, and drove the built program over HTTP and in Chromium. I tried:
- a visitor and a player on game masters' calls, invitations over other people's accounts, and unseating or demoting someone whose page is open
- what a player's live connection gets when a secret or a later entry is saved (nothing), and "Show as" through the chronicle's search, a reload and odd addresses
- two presses of "Approve all" against a withdrawal, and killing the server with a page open
- moving a session under a half-typed or a struck entry, odd points and text, and the calendar's last day
- 600 sessions with 3,000 entries and 100 waiting changes, where the list of rulings took 1.3 s

I found two bugs. The dates below are in 412, and the entries are public.

### Bug 1: Shift+Enter in a reason makes a final ruling
**Input.** The Oars play Autumn, 1–3 Embers, with Tide Guild +6 at the harbor on 1 Embers. The Moths play Midwinter, 1–3 Longnight, with every place ticked. Autumn then gets Gull Runners +9 at the harbor, Reed Clans +9 at Mirefen and Iron Company +9 at Salt Road, and all three wait. In Chromium, the organizer types "Fair enough, but" in the first card's reason, and presses Shift+Enter, as one does for a new line. They then do the same in "Reason for all of these".

**Right answer.** All three still wait. The ticket says "As on a card, Enter in that field rules on nothing", and NOTES.md says that of the group's reason too. A ruling can't be taken back.

**What it did.** On the card it **rejected** the change, with the half-typed reason, and so closed Midwinter. In the group's field it **approved** the other two, and said "Approved 2 changes." Plain Enter ruled on nothing in either field, and nor did Enter with Ctrl, Alt or Meta on a card.

### Bug 2: "Approve all" hands a place over in a way that no card showed
**Input.**
1. The Oars play Autumn, 1–3 Embers, with Tide Guild +6 at the harbor on 1 Embers.
2. The Moths play Midwinter, 1–3 Longnight, with the harbor ticked, and Gull Runners +3 there on 3 Longnight. Tide Guild holds it throughout.
3. Autumn gets Gull Runners +9 at the harbor on 2 Embers. Its card says "Greywater Harbor on 1 Longnight 412: Tide Guild becomes Gull Runners".
4. Autumn gets Reed Clans +12 at the harbor on 2 Embers. Its card says the same, with Reed Clans.
5. The organizer presses "Approve all 2".

**Right answer.** The first is approved, the second is left waiting, and the page says so. Either change alone gives its faction the harbor for all of Midwinter, but together they tie at 12 on 3 Longnight. NOTES.md leaves a change waiting if the older approvals would make it hand a place over "on another day, to another holder", and its open question says the same of two that "tie for a place that each would have won". Rule 5 and README.md agree.

**What it did.** It said "Approved 2 changes.", with no warning. Midwinter now ends with **nobody** holding the harbor. Neither card said so, and nor does either ruling: the later one says that the harbor went to Reed Clans.

It also happens when a second Oars session, on 1–3 Longnight, sends Gull Runners +9 on the 3rd and then Reed Clans +9 on the 1st, and Midwinter has no entry of its own.

### For the owner to decide
I saw each of these. All but the first are named in README.md or NOTES.md.
- **A card shows only the first day on which a place would change hands in a session.** Tide Guild has 9 at Mirefen, and a waiting Gull Runners +9 says "on 1 Longnight: Tide Guild becomes Nobody". Midwinter then scores Gull Runners +1 there on 3 Longnight. The card doesn't change, and approving it gives Mirefen to Gull Runners on that day, which the organizer was never shown. Does rule 5 ask for every day?
- **A second sitting gets round a rejection.** In a closed one-day session, Tide Guild holds the harbor with 6, and the organizer rejects Gull Runners +9. The game master records a new session on that day, which is the form's default, and enters it there. It counts at once, and the closed session shows Gull Runners, with no notice that it was overturned.
- **An open session's game master can undo an approval's effect.** After the rulings in bug 2, the Moths' game master scored Tide Guild +20 on 1 Longnight and had the harbor back, with no ruling. Only a rejection closes the sessions that it names.
- **Back from "Show as" shows secrets.** Go from a session's page to the board, and choose "Show as". One press of Back then puts that session's secrets in front of the players.
- **"Approve all" can reach its size limit well before README.md's 140 changes.** With 600 sessions, 100 large gains in the first one made 3.2 MB of cards, so about 65 would fit. The page says only "the request is too large". Nothing was approved, and a single card still worked.
