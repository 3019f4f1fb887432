// These tests break each rule in `State.rules` on purpose. The mutations never do, so nothing else
// would notice if a rule were weakened or removed.

import ../share/standings { EarlyDay, score, secret }
import ./campaign { session_on }

const autumn = (1, 1)
const midwinter = (2, 1)
const thaw = (2, 3)
const first_entry = (1, 1, 1)
const second_entry = (1, 1, 2)
const waiting_entry = (1, 1, 3)
const coup = score(152, :gull_runners, 9)

// Ann runs party 1, with which Pia plays, and Bo runs party 2. Only Bo's Thaw is closed.
fn sample_state() -> State {
  var sample = State {}
  sample.parties.insert(1, Party { name: "Oars", game_master_id: "ann" })
  sample.parties.insert(2, Party { name: "Moths", game_master_id: "bo" })
  sample.seats.insert("pia", 1)
  sample.sessions.insert(autumn, session_on("Autumn", 150, 155))
  sample.sessions.insert(midwinter, session_on("Midwinter", 210, 212))
  sample.sessions.insert(thaw, session_on("Thaw", 5, 9))
  sample.closings.insert(thaw, Closing { is_closed: true })
  record(edit sample, first_entry, score(150, :tide_guild, 6))
  sample.entries.insert(waiting_entry, Entry { waiting: asked_for(coup) })
  sample
}

// Changes an entry without any of the mutations' checks.
fn record(edit db: State, key: (Int, Int, Int), changed: Score?) {
  record_fact(edit db, key, changed.map(it => Fact.score(it)))
}

fn record_fact(edit db: State, key: (Int, Int, Int), fact: Fact?) {
  var saved = db.entries.get(key) else Entry {}
  saved.settle(Change { fact, author_id: "ann", at: Moment.epoch() }, :recorded)
  db.entries.put(key, saved)
}

fn exposure(key: (Int, Int, Int), day: Day) -> Fact {
  :exposure(Exposure { secret: EntryId(key), day, account: "It came out" })
}

fn asked_for(changed: Score?) -> Change {
  Change { fact: changed.map(it => Fact.score(it)), author_id: "ann", at: Moment.epoch() }
}

fn ruled(is_approved: Bool) -> Outcome {
  :ruled(Ruling { is_approved, reason: "", organizer_id: "olga", at: Moment.epoch(), at_stake: [] })
}

fn settle(edit db: State, change: Change, outcome: Outcome) {
  _ = db.entries.update(waiting_entry, saved => saved.settle(change, outcome))
}

table role_of(user_id: Str) -> Role {
  "olga"        => :organizer
  "ann" or "bo" => :game_master
  else          => :player
}

fn is_allowed(user_id: Str, make_edit: fn(edit State)) -> Bool {
  is_allowed_from(sample_state(), user_id, make_edit)
}

fn is_allowed_from(before: State, user_id: Str, make_edit: fn(edit State)) -> Bool {
  var after = copy before
  var tx = saved_state.fake_tx(user_id, Moment.epoch(), role_of(user_id).rank())
  make_edit(edit after)
  saved_state.run_rules(before, after, edit tx)
  tx.broken_rule is none
}

test "only game masters can set someone else's name" {
  expect is_allowed(each("pia", "ann"), db => db.names.put("pia", "Pia"))
  expect not is_allowed("quin", db => db.names.put("pia", "Pia"))
}

test "only the organizer sets up parties, and none is removed" {
  taken = Party { name: "Moths", game_master_id: "ann" }
  expect is_allowed("olga", db => db.parties.put(each(2, 3), taken))
  expect not is_allowed("ann", db => db.parties.put(each(2, 3), taken))
  expect not is_allowed("olga", db => db.parties.remove(2))
}

test "only the organizer or a party's game master changes its seats" {
  expect is_allowed(each("olga", "ann"), db => db.seats.put("quin", 1))
  expect not is_allowed(each("bo", "quin"), db => db.seats.put("quin", 1))
  expect not is_allowed(each("ann", "bo", "pia"), db => db.seats.put("pia", 2))
  expect not is_allowed("bo", db => db.seats.remove("pia"))
}

test "every seat has a party" { expect not is_allowed("olga", db => db.seats.put("quin", 3)) }

test "only a party's game master changes its sessions" {
  (id, longer) = (each(midwinter, (2, 2)), session_on("Longer", 200, 220))
  expect is_allowed("bo", db => db.sessions.put(id, longer))
  expect not is_allowed(each("ann", "olga", "pia"), db => db.sessions.put(id, longer))
  expect not is_allowed("ann", db => db.sessions.remove(midwinter))
}

test "a closed session keeps its days and its places" {
  more = Session { ..session_on("Renamed", 5, 9), places: [:mirefen, :harbor], recap: "More" }
  expect is_allowed("bo", db => db.sessions.put(thaw, more))
  expect not is_allowed(
    "bo",
    db => db.sessions.put(
      thaw,
      each(
        Session { ..more, first_day: 4 },
        Session { ..more, last_day: 8 },
        Session { ..more, places: [:mirefen] },
      ),
    ),
  )

  expect not is_allowed("bo", db => db.sessions.remove(thaw))
}

test "only the organizer reopens a session" {
  expect is_allowed("olga", db => db.closings.put(thaw, Closing {}))
  expect not is_allowed(each("bo", ""), db => db.closings.put(thaw, Closing {}))
  expect not is_allowed("bo", db => db.closings.remove(thaw))
}

test "only a party's game master changes its entries" {
  (key, gain) = (each(first_entry, second_entry), score(150, :tide_guild, 7))
  expect is_allowed("ann", db => record(edit db, key, gain))
  expect not is_allowed(each("bo", "olga", "pia"), db => record(edit db, key, gain))
}

test "an entry counts as its history says, and that's never rewritten" {
  gain = score(150, :tide_guild, 7)
  expect not is_allowed("ann", db => db.entries.remove(first_entry))
  expect not is_allowed("ann", db => {
    _ = db.entries.update(first_entry, saved => { saved.accepted = :score(gain) })
  })

  expect not is_allowed("ann", db => {
    record(edit db, first_entry, gain)
    _ = db.entries.update(first_entry, saved => { saved.history[0].change.author_id = "bo" })
  })
}

test "a score stays a score, and an exposure keeps its secret" {
  var before = sample_state()
  record_fact(edit before, second_entry, exposure(first_entry, 150))
  if each(true, false) { record_fact(edit before, second_entry, none) }
  (fact, is_kept) = each(
    (exposure(first_entry, 151), true),
    (exposure(waiting_entry, 150), false),
    (Fact.score(score(150, :tide_guild, 1)), false),
  )

  expect is_allowed_from(before, "ann", db => record_fact(edit db, second_entry, fact)) == is_kept
}

test "every entry falls on one of its session's days" {
  expect not is_allowed("ann", db => record(edit db, second_entry, score(156, :tide_guild, 1)))
  expect not is_allowed("ann", db => record(edit db, (1, 2, 1), score(150, :tide_guild, 1)))
  expect not is_allowed("ann", db => db.sessions.put(autumn, session_on("Autumn", 151, 155)))
  expect not is_allowed("ann", db => db.sessions.remove(autumn))
}

test "so does a change that's waiting" {
  expect is_allowed("ann", db => db.sessions.put(autumn, session_on("Autumn", 150, 152)))
  expect not is_allowed("ann", db => db.sessions.put(autumn, session_on("Autumn", 150, 151)))
  day = each(Day(149), Day(155), Day(156))
  asked = Entry { waiting: asked_for(score(day, :gull_runners, 9)) }
  expect is_allowed("ann", db => db.entries.put(second_entry, asked)) == (day == 155)
}

test "only the organizer rules, and only on the change that's waiting" {
  outcome = ruled(each(true, false))
  expect is_allowed("olga", db => settle(edit db, asked_for(coup), outcome))
  expect not is_allowed(each("ann", "bo"), db => settle(edit db, asked_for(coup), outcome))
  expect not is_allowed(
    "olga",
    db => settle(edit db, asked_for(score(152, :reed_clans, 9)), outcome),
  )
}

test "a change that's rejected or withdrawn changes nothing" {
  (user_id, outcome) = each(("olga", ruled(false)), ("ann", Outcome.withdrawn))
  expect is_allowed(user_id, db => settle(edit db, asked_for(coup), outcome))
  expect not is_allowed(user_id, db => {
    settle(edit db, asked_for(coup), outcome)
    _ = db.entries.update(waiting_entry, saved => { saved.accepted = :score(coup) })
  })
}

test "nothing that's been played is overturned without a ruling" {
  expect not is_allowed("ann", db => record(edit db, second_entry, coup))
  expect not is_allowed("ann", db => record(edit db, first_entry, none))
  expect not is_allowed("ann", db => settle(edit db, asked_for(coup), :recorded))

  half = score(152, :gull_runners, 4)
  expect is_allowed("ann", db => record(edit db, second_entry, half))
  expect not is_allowed("ann", db => {
    record(edit db, second_entry, half)
    record(edit db, (1, 1, 4), half)
  })
}

test "nor as players knew it, by an exposure" {
  plot = secret(151, :gull_runners, 7)
  var before = sample_state()
  before.sessions.put(autumn, session_on("Autumn", 150, 213))
  record(edit before, second_entry, plot)
  day = each(Day(155), Day(212), Day(213))
  expect is_allowed_from(
    before,
    "ann",
    db => record_fact(edit db, (1, 1, 4), exposure(second_entry, day)),
  ) == (day == 213)
}

test "for players, a secret counts once, from the earliest exposure that has effect" (
  days: List<EarlyDay>,
  happened_on: EarlyDay,
) {
  var db = State {}
  hidden = secret(happened_on, :gull_runners, 9)
  record(edit db, first_entry, hidden)
  for number, day in days {
    record_fact(edit db, (2, 1, number), exposure(first_entry, day))
  }

  expect db.board().truth == [hidden]
  expect db.board().known == match days.filter(day => day >= happened_on).min() {
    some(day) => [Score { ..hidden, day, is_secret: false }]
    none => []
  }
}
