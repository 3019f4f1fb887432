// Plays drawn campaigns against the store, and against the model.
import ./model { Action, Model, Step, opening }

fn perform(edit db: State, tx: saved_state.Tx, action: Action) {
  match action {
    :record_session(party, session) => _ = db.add_session(tx, party, session)
    :amend_session(id, session) => db.amend_session(tx, id, session)
    :delete_session(id) => db.remove_session(tx, id)
    :set_closed(id, is_closed) => db.set_closed(tx, id, is_closed)
    :add(id, score) => db.add_entry(tx, id.session, :score(score))
    :change(id, wanted) => db.change_entry(tx, id, fact_of(wanted))
    :rule(id, is_approved) => db.rule_on(tx, id, is_approved, "")
    :withdraw(id) => db.withdraw(tx, id)
  }
}

fn fact_of(score: Score?) -> Fact? { :score(try score) }

fn named_by(db: State, id: EntryId, wanted: Score?) -> List<(Int, Int)> {
  Set.of(db.overturned_by(id, fact_of(wanted)).map(it => (it.party, it.session))).keys()
}

test "what counts, what waits and which sessions are named all match the model" (
  steps: List<Step>,
) {
  tx = saved_state.fake_tx("olga", Moment.epoch(), 5)
  var db = State {}, expected = Model {}
  for party in [1, 2] {
    db.parties.put(party, Party { name: "A party", game_master_id: tx.user_id })
  }

  for step in opening + steps {
    action = expected.action_for(step) else continue
    if action is :add(id, score) {
      expect named_by(db, id, score) == expected.upset_by(id, score)
    }

    if action is :change(id, wanted) {
      expect named_by(db, id, wanted) == expected.upset_by(id, wanted)
    }

    is_refused = perform(edit db, tx, action) fails _
    expect is_refused != expected.apply(action)
    expect db.accepted_lines().map(line => line.score) == expected.known_to(none)
    for modeled in expected.entries {
      waiting = db.entries.get(modeled.id.key())?.waiting
      expect (waiting is not none, waiting?.fact?.as_score()) == (modeled.is_waiting, modeled.wants)
    }

    for sitting in expected.sittings {
      closing = db.closing_of(sitting.id)
      expect (closing.is_closed, closing.reopened is not none)
        == (sitting.is_closed, sitting.was_reopened)
    }

    expect db.sessions_of(1) + db.sessions_of(2)
      == expected.sittings.sorted_by(it => it.id.key()).map(it => (it.id, it.session))
  }
}
