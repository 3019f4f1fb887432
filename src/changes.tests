// Plays drawn campaigns against the store, and against the model.
import ./model { Action, Known, Model, Step, Stretch, opening, sorted_stretches }

fn perform(edit db: State, tx: saved_state.Tx, action: Action) {
  match action {
    :record_session(party, session) => _ = db.add_session(tx, party, session)
    :amend_session(id, session) => db.amend_session(tx, id, session)
    :delete_session(id) => db.remove_session(tx, id)
    :set_closed(id, is_closed) => db.set_closed(tx, id, is_closed)
    :add(id, fact) => db.add_entry(tx, id.session, fact)
    :change(id, wanted) => db.change_entry(tx, id, wanted)
    :rule(id, is_approved) => db.rule_on(tx, id, is_approved, "")
    :withdraw(id) => db.withdraw(tx, id)
  }
}

fn named_by(db: State, id: EntryId, wanted: Fact?) -> List<(Int, Int)> {
  Set.of(db.overturned_by(id, wanted).map(it => (it.party, it.session))).keys()
}

fn stretches_of(db: State, id: EntryId, wanted: Fact?) -> List<Stretch> {
  sorted_stretches(db.overturned_by(id, wanted).map(it => {
    Overturn { place, day, was, becomes, is_secret, .. } = it
    Stretch { session: it.session_id(), place, day, last_day: it.until(), was, becomes, is_secret }
  }))
}

fn known_of(line: Line) -> Known {
  told =
    line.tellings.map(it => (Int(it.day), it.session.party, "{it.account}")).sorted_by(it => it.0)
  Known { session: line.session, score: line.score, happened_on: line.happened_on, told }
}

test "what counts, what waits and which sessions are named all match the model" (
  steps: List<Step>,
) {
  tx = saved_state.fake_tx("olga", Moment.epoch(), 5)
  var db = State {}, expected = Model {}
  for party in [1, 2] {
    db.parties.put(party, Party { name: "A party", game_master_id: tx.user_id })
  }

  for step in opening + steps {
    action = expected.action_for(step) else continue
    if action is :add(id, fact) {
      expect named_by(db, id, fact) == expected.upset_by(id, fact)
      expect stretches_of(db, id, fact) == expected.stretches(id, fact)
    }

    if action is :change(id, wanted) {
      expect named_by(db, id, wanted) == expected.upset_by(id, wanted)
      expect stretches_of(db, id, wanted) == expected.stretches(id, wanted)
    }

    is_refused = perform(edit db, tx, action) fails _
    expect is_refused != expected.apply(action)
    for party in [none, some(1), some(2)] {
      expect db.lines_seen(Viewer { party }).map(known_of) == expected.known_to(party)
    }

    for modeled in expected.entries {
      waiting = db.entries.get(modeled.id.key())?.waiting
      expect (waiting is not none, waiting?.fact) == (modeled.is_waiting, modeled.wants)
    }

    for sitting in expected.sittings {
      closing = db.closing_of(sitting.id)
      expect (closing.is_closed, closing.reopened is not none)
        == (sitting.is_closed, sitting.was_reopened)
    }

    expect db.sessions_of(1) + db.sessions_of(2)
      == expected.sittings.sorted_by(it => it.id.key()).map(it => (it.id, it.session))
  }
}
