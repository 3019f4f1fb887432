// Plays drawn campaigns against the real server, and against the model. The request search in
// access.tests can't quote a waiting change, so this reads each one first, as the page does.
import calls { CallErrorKind, Edit, Seen }
import random
import server/scenarios { TestClient, kill, start, wait }
import ./campaign { Cast, cast, moths, oars }
import ./closings
import ./entries { ListedEntry }
import ./entry { EntryId }
import ./exposures { Details, ListedExposure }
import ./fact { Exposure }
import ./history
import ./main { play }
import ./model {
  Action, DrawnScore, DrawnSession, Known, Model, Start, Step, Stretch, Swing, Venue, holder_in,
  opening, sorted_stretches,
}
import ./petitions { Handover, Petition }
import ./rulings { Tally }
import ./session { SessionId }
import ./sessions { ListedSession }
import ./story { Event }

with scenarios

test "every reply matches the model, until each kind of change has been saved" (seed: u8) {
  set_time_limit(5m)
  play(() => {
    people = cast()
    var dice = random.new(Int(seed)), expected = Model {}, saved = Set<Text>()
    for turn in 0..1_000 {
      step = if turn < opening.size { opening[turn] } else { draw_step(edit dice) }
      action = expected.action_for(step) else continue
      (owner, others) = callers_for(people, action)
      intruder = others[dice.below(others.size)]
      expect refusal_of(people, intruder, expected, action) == :forbidden

      refusal = refusal_of(people, owner, expected, action)
      expect refusal == if expected.apply(action) { none } else { some(:invalid) }
      if refusal is none { saved.add(kind_of(action, is_exposure(expected, action))) }
      if dice.below(50) == 0 {
        kill()
        start([])
      }

      expect_same_replies(people, expected)
      if saved.size == kinds and turn >= 40 { break }
    }

    expect saved.size == kinds
  })
}

test "approving a session's changes in one go matches the model" (seed: u8) {
  set_time_limit(5m)
  play(() => {
    people = cast()
    var dice = random.new(Int(seed)), expected = Model {}, most_approved = 0, left_waiting = 0
    for turn in 0..1_000 {
      step = if turn < opening.size { opening[turn] } else { draw_step(edit dice) }
      if step is :approve(_) | :reject(_) | :withdraw(_) | :record_session(_, _)
          and turn >= opening.size {
        continue  // so that changes pile up in a few sessions
      }

      take_step(people, edit expected, step)
      session = expected.sittings[dice.below(expected.sittings.size)].id
      group = expected.entries.count(it => it.is_waiting and it.id.session == session)
      if group < 3 { continue }
      tally = approve_all(people.organizer, edit expected, session)
      expect_same_replies(people, expected)

      most_approved = max(most_approved, tally.approved)
      left_waiting += tally.left_waiting
      if most_approved >= 3 and left_waiting > 0 { break }
    }

    expect most_approved >= 3 and left_waiting > 0
  })
}

// The runs above seldom have several changes fight over a place whose influence shifts within a
// session. Here they all do.
test "so does approving rival claims on one place" (seed: u8) {
  set_time_limit(5m)
  play(() => {
    people = cast()
    var dice = random.new(Int(seed)), expected = Model {}
    for (is_first, first_day) in [(true, Start(0)), (false, Start(8))] {
      take_step(people, edit expected, :record_session(is_first, DrawnSession {
        first_day,
        length: 3,
        venue: :harbor,
      }))
    }

    for _ in 0..12 {
      for pick in [u8(1), 1, 0, 0, 0, 0] {
        take_step(people, edit expected, :add(pick, DrawnScore {
          ..draw_score(edit dice),
          is_harbor: true,
        }))
      }

      _ = approve_all(people.organizer, edit expected, expected.sittings[0].id)
    }
  })
}

fn take_step(people: Cast, edit expected: Model, step: Step) {
  action = expected.action_for(step) else return
  wait(1s)
  refusal = refusal_of(people, callers_for(people, action).0, expected, action)
  expect (refusal is none) == expected.apply(action)
}

fn approve_all(organizer: TestClient, edit expected: Model, session: SessionId) -> Tally {
  group = expected.entries.count(it => it.is_waiting and it.id.session == session)
  shown = organizer.send(Server.rulings.waiting()).map(it => it.petition)
  tally = organizer.send(Server.rulings.approve_all(session, Seen.of(shown), ""))
  approved = expected.approve_all(session)
  expect (tally.approved, tally.left_waiting) == (approved.size, group - approved.size)
  latest = organizer.send(Server.history.rulings())[..approved.size]
  expect latest.map(it => it.entry) == approved.reversed()
  tally
}

const kinds = 14

table kind_of(action: Action, is_exposure: Bool) -> Str {
  :record_session(_, _) | _     => "record a session"
  :amend_session(_, _)  | _     => "amend a session"
  :delete_session(_)    | _     => "delete a session"
  :set_closed(_, true)  | _     => "close a session"
  :set_closed(_, false) | _     => "reopen a session"
  :add(_, _)            | false => "add"
  :change(_, some(_))   | false => "amend"
  :change(_, none)      | false => "strike"
  :add(_, _)            | true  => "expose"
  :change(_, some(_))   | true  => "amend an exposure"
  :change(_, none)      | true  => "strike an exposure"
  :rule(_, true)        | _     => "approve"
  :rule(_, false)       | _     => "reject"
  :withdraw(_)          | _     => "withdraw"
}

fn is_exposure(expected: Model, action: Action) -> Bool {
  match action {
    :add(id, _) | :change(id, _) =>
      expected.entries.any(it => it.id == id and it.secret is not none)
    else => false
  }
}

fn draw_step(edit dice: random.Rng) -> Step {
  pick = u8(dice.below(256))
  session = DrawnSession {
    first_day: dice.below(10),
    length: dice.below(4),
    venue: Venue.all[dice.below(3)],
  }

  score = draw_score(edit dice)
  match dice.below(18) {
    0 => :record_session(pick % 2 == 0, session)
    1 => :amend_session(pick, session)
    2 => :delete_session(pick)
    3 => :amend(pick, score)
    4 => :strike(pick)
    5 => :approve(pick)
    6 => :reject(pick)
    7 => :withdraw(pick)
    8 => :tick_places(pick, session.venue)
    9 | 10 => :set_closed(pick, dice.below(3) == 0)
    11..=13 => :expose(pick, u8(dice.below(256)), score.offset)
    else => :add(pick, score)
  }
}

fn draw_score(edit dice: random.Rng) -> DrawnScore {
  DrawnScore {
    offset: dice.below(4),
    is_guild: dice.below(2) == 0,
    points: Swing.of(dice.below(12) - 4) else 5,
    is_harbor: dice.below(2) == 0,
    is_secret: dice.below(3) == 0,
  }
}

// The one person who may take an action, and those who may not.
fn callers_for(people: Cast, action: Action) -> (TestClient, List<TestClient>) {
  Cast { organizer, ann, bo, pia, quin } = people
  party = match action {
    :rule(_, _) | :set_closed(_, _) => return (organizer, [ann, bo, pia, quin])
    :record_session(id, _) => id
    :amend_session(id, _) | :delete_session(id) => id.party
    :add(id, _) | :change(id, _) | :withdraw(id) => id.session.party
  }

  (runner, rival) = if party == oars { (ann, bo) } else { (bo, ann) }
  (runner, [rival, organizer, pia, quin])
}

fn refusal_of(people: Cast, who: TestClient, expected: Model, action: Action) -> CallErrorKind? {
  send(people.organizer, who, expected, action) catch refusal { return refusal.kind }
  none
}

// `reader` looks up what `who` would have on their screen.
fn send(reader: TestClient, who: TestClient, expected: Model, action: Action) {
  match action {
    :record_session(party, session) => _ = who.send(Server.sessions.add(party, session))
    :amend_session(id, session) =>
      _ = who.send(Server.sessions.amend(id, Edit.of(expected.session(id), session)))
    :delete_session(id) =>
      who.send(Server.sessions.remove(Seen.of(ListedSession { id, session: expected.session(id) })))
    :set_closed(id, is_closed) => who.send(
      Server.closings.set_closed(
        Seen.of(ListedSession { id, session: expected.session(id) }),
        is_closed,
      )
    )
    :add(id, :score(score)) => who.send(Server.entries.add(id.session, score))
    :add(id, :exposure(exposure)) =>
      who.send(Server.exposures.add(id.session, exposure.secret, details_of(exposure)))
    :change(id, some(:exposure(exposure))) => {
      shown = listed_exposure(reader, id) else never
      change = Edit.of(shown.details, details_of(exposure))
      _ = who.send(
        if shown.status is :accepted {
          Server.exposures.amend(id, change)
        } else {
          Server.exposures.enter_again(id, change)
        }
      )
    }
    :change(id, some(:score(score))) => {
      shown = listed(reader, id)
      change = Edit.of(shown.score, score)
      _ = who.send(
        if shown.status is :accepted {
          Server.entries.amend(id, change)
        } else {
          Server.entries.enter_again(id, change)
        }
      )
    }
    :change(id, none) => who.send(match listed_exposure(reader, id) {
      some(shown) => Server.exposures.strike(Seen.of(shown))
      none => Server.entries.strike(Seen.of(listed(reader, id)))
    })
    :rule(id, is_approved) => who.send(Server.rulings.rule(petition(reader, id), is_approved, ""))
    :withdraw(id) => who.send(Server.rulings.withdraw(petition(reader, id)))
  }
}

fn listed(reader: TestClient, id: EntryId) -> ListedEntry {
  reader.send(Server.entries.of_session(id.session)).first_where(it => it.id == id) else never
}

fn listed_exposure(reader: TestClient, id: EntryId) -> ListedExposure? {
  reader.send(Server.exposures.of_session(id.session)).first_where(it => it.id == id)
}

fn details_of(exposure: Exposure) -> Details {
  Details { day: exposure.day, account: exposure.account }
}

// If nothing is waiting, this makes a petition up.
fn petition(reader: TestClient, id: EntryId) -> Seen<Petition> {
  waiting = if listed_exposure(reader, id) is some(shown) {
    shown.petition
  } else {
    listed(reader, id).petition
  }

  Seen.of(waiting
    else Petition { id, revision: 0, was: none, fact: none, subject: none, affected: [] })
}

fn expect_same_events(events: [Event], known: [Known], party: Int?) {
  in_order = known.sorted_by(it => it.score.day)
  expect events.map(it => (it.score, Int(it.happened_on)))
    == in_order.map(it => (it.score, it.happened_on))
  for i, event in events {
    expect event.exposures.map(
      it => (Int(it.day), it.party, "{it.account}", it.session is not none)
    )
      == in_order[i].told.map(((day, teller, account)) => {
        name: Text = if teller == oars { "Oars" } else { "Moths" }
        (day, name, account, party is none or party == teller)
      })
  }
}

fn expect_same_replies(people: Cast, expected: Model) {
  readers: List<(TestClient, Int?)> = [(people.pia, oars), (people.quin, moths), (people.ann, none)]
  for (who, party) in readers {
    (so_far, known) = (who.send(Server.story.so_far(none)), expected.known_to(party))
    expect_same_events(so_far.events, known, party)
    expect so_far.last_day
      == max(expected.date_of(party else oars), expected.date_of(party else moths))

    open = expected.sittings.filter(it => party is none or it.id.party == party)
    listed_sessions = who.send(Server.sessions.journals()).flat_map(it => it.sessions)
    expect listed_sessions.map(it => (it.id, it.session))
      == open
        .sorted_by(it => (it.id.party, it.session.first_day, it.id.number))
        .map(it => (it.id, it.session))

    first = open.first() else continue
    (page, scores) = (who.send(Server.sessions.one(first.id)), known.map(it => it.score))
    expect_same_events(page.events, known.filter(it => it.session == first.id), party)
    expect page.holdings.map(it => (it.before, it.after)) == first.session.places.map(
      place => (
        holder_in(scores, place, first.session.first_day - 1),
        holder_in(scores, place, first.session.last_day),
      )
    )
  }

  for party in [oars, moths] {
    expect people.ann.send(Server.closings.still_open(party)).map(it => it.id)
      == expected.sittings.filter(it => it.id.party == party and not it.is_closed).map(it => it.id)
  }

  petitions = people.organizer.send(Server.rulings.waiting()).map(it => it.petition)
  expect petitions
      .sorted_by(it => it.id.key())
      .map(it => (it.id, it.was, it.fact, it.affected.map(other => other.id.key()).sorted()))
    == expected.entries
      .filter(it => it.is_waiting)
      .sorted_by(it => it.id.key())
      .map(it => (it.id, it.counts, it.wants, expected.upset_by(it.id, it.wants)))
  for card in petitions {
    expect stretches_on(card) == expected.stretches(card.id, card.fact)
  }
}

fn stretches_on(card: Petition) -> List<Stretch> {
  sorted_stretches(card.affected.flat_map(named => named.handovers.map(it => {
    Handover { place, day, last_day, was, becomes, is_secret } = it
    Stretch { session: named.id, place, day, last_day, was, becomes, is_secret }
  })))
}
