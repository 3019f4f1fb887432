# Saltmarch Standings

A shared scoreboard for a campaign that several game masters run in one world. Each scores faction gains and losses against the story's calendar, and each party sees the standings as of its own day. An entry that would overturn something already played waits for the organizer's ruling.

    ADMIN_EMAIL=you@example.com ADMIN_PASSWORD=… stet run --watch    # then open http://127.0.0.1:8081
    stet test

Both need Node 22.15 or later. Those two settings add the organizer. Sign in, and under Parties either load the sample campaign or add your own. Everyone else creates an account or is invited, and `stet run` prints the mail that it would send. The organizer makes some of them game masters, who then seat their players.

## The world
The Saltmarch has six factions and six places (share/world.stet). Its year has eight months of thirty days, and the story opens on 1 Thaw 412 (share/calendar.stet).

- A faction's **standing** is the sum of its points so far.
- It **holds a place** while it has at least 5 points there, and more than any other. A tie goes to nobody.
- A **session** covers some days, and names the places where it mattered who was in charge. A party's date is the furthest day that it has played.
- A change **needs a ruling** if it would alter who held one of those places on one of those days, either in truth or as far as players knew.

NOTES.md has who may do what, and the finer rules.

## What's proved, and what's only tested
| Rule | Proved | Only tested |
|-|-|-|
| Standings are the accepted entries up to the day, in any order | The sums, the board's order and the rule for holding a place, for any list of scores. The list that the server starts from is exactly the accepted entries | That the list reaches the page whole, and what the screens draw |
| Players get no secrets, and nothing beyond their date | No entry that the board, the map and the chronicle are made from is secret, or later than the date of the player's party | That no other part of any reply gives one away. Those tests compare every route's bytes with a hidden thing and without it |
| Game masters amend only their own sessions | For every mutation. So are that only the organizer rules or sets up parties, and that only they or a party's game master change its seats | The words of each refusal |
| What's been played isn't overturned without a ruling | Given the scores before and after, the search finds something exactly when a listed session is overturned, and names each one that is. A change that it objects to doesn't count | Which scores and sessions it's given, and that it names no others, against a plain model. The whole rule is also checked at every save |
| A rejected entry changes nothing | Rejecting or withdrawing leaves every entry counting as it did, and approving changes only that one. No mutation rewrites an entry's history | That a ruling from an out-of-date screen is refused |
| An entry falls on one of its session's days | | It's checked at every save |

Scenes also cover races, lost replies and crashes, and test/long_campaign.py plays 600 sessions through the built server. Nothing hides from a player how long a reply takes, or what they can guess when news that they expected is held for a ruling.

## The code
Start at src/state.stet. Its campaign tables are private to that module, so every query has to go through src/access.stet, and every change through src/changes.stet and src/rules.stet. src/canon.stet finds what a change would overturn. The page is in site/, and share/ has what both sides use. Run `stet accept` after changing a saved type.

The chronicle is an extra/data_table. The people, sessions and entries are plain lists, since they have no columns to sort. The tables aren't server/private_rows, which go by a row's owner, where an entry's secrecy goes by its flag and its date.

## Putting it online
Stet's pages are experimental.

For a hosting service, run `stet release --verify --target x86_64-linux-gnu` and then `stet deploy docker`, which adds a Dockerfile and out/backup. Ship everything in out/, and give it these settings. `stet doc DEPLOY BACKUPS` has the rest.
- HOST=0.0.0.0 serves other machines, and PORT is 8080 by default. HOSTS lists the names that people call it by, separated by commas, such as notes.example.com or a router's nas.lan or nas.fritz.box. The server refuses any other, apart from an address or a local name such as localhost.
- STET_BEHIND_PROXY=https says that a proxy in front of it handles TLS. With no proxy, as on a local network, set it to `none`. Passwords and cookies then travel unencrypted.
- DATA is the folder that it saves in, which has to be on a disk that lasts. After the first start, set DATA_THERE=1, so that it won't start empty if that disk is missing. Back it up with `out/backup --from FOLDER --to NEW_FOLDER`, and never with cp.
- ADMIN_EMAIL and ADMIN_PASSWORD add an organizer. Use an address that's yours, since its mail can reset the password. If no organizer can sign in, a new address adds another.
- SMTP is the mail relay's HOST:PORT, and SMTP_LOGIN is user:password@HOST if it needs a login. MAIL_FROM is the sender's address, and SITE_URL is where a mail's links lead.
