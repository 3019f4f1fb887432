// The only ways to change the private tables. Each refuses, in words for the person, whatever
// `State.rules` would.
part of state

// ## Seats

// A game master can't take a player from another's table, where they might be in an earlier season.
pub fn State.seat(edit self, tx: Tx, player_id: Str, party: Int) {
  @check_may_seat(tx, party)
  if @seats.get(player_id) is some(current) and current != party {
    fail calls.invalid("They already have a seat with {@party(current).name}.")
  }

  @seats.put(player_id, party)
}

pub fn State.unseat(edit self, tx: Tx, player_id: Str, party: Int) {
  @check_may_seat(tx, party)
  if @seats.get(player_id) == party { @seats.remove(player_id) }
}

// ## Sessions

pub fn State.add_session(edit self, tx: Tx, party: Int, session: Session) -> SessionId {
  @check_may_amend(tx, party)
  last = @sessions_of(party).last()?.0.number else 0
  id = SessionId { party, number: last + 1 }
  @sessions.insert(id.key(), session)
  id
}

pub fn State.amend_session(edit self, tx: Tx, id: SessionId, session: Session) {
  _ = @own_session(tx, id)
  @sessions.put(id.key(), session)
}

pub fn State.remove_session(edit self, tx: Tx, id: SessionId) {
  _ = @own_session(tx, id)
  @sessions.remove(id.key())
}
