// Who may see and do what. The campaign's tables are private to state.stet and this part of it, so
// queries and mutations have to get their rows from these functions.
part of state

// ## Who is asking

// Someone who may look at the campaign. Only this module can make one, so a query can't skip the
// check, or ask as someone else.
pub check Viewer {
  // The party through whose players' eyes they look, or none if they see everything.
  pub readonly party: Int?,
}

pub fn State.viewer(self, user: User) -> Viewer {
  claim succeeds == (user.role >= 1 or @seats.has(user.id))
  claim if succeeds {
    result.party == if user.role >= 1 { none } else { @seats.get(user.id) }
  }

  if roles.is_at_least(user.role, :game_master) { return Viewer { party: none } }
  party = @seats.get(user.id)
    else fail calls.forbidden("You aren't in a party yet. Ask your game master for a seat.")

  Viewer { party }
}

pub fn check_organizer(tx: Tx) { roles.check_at_least(tx.role, :organizer) }

// ## Parties and seats

pub fn State.party(self, id: Int) -> Party {
  @parties.get(id) else fail calls.not_found("There's no such party.")
}

pub fn State.seat_of(self, _staff: Staff, player_id: Str) -> Int? { @seats.get(player_id) }

pub fn State.may_seat(self, user_id: Str, role: Int, party: Int) -> Bool {
  roles.is_at_least(role, :organizer) or @is_run_by(party, user_id)
}

// A game master can't take a player from another's table, where they might be in an earlier season.
pub fn State.seat(edit self, tx: Tx, player_id: Str, party: Int) {
  @check_may_seat(tx, party)
  if @seats.get(player_id) is some(current) and current != party {
    fail calls.invalid("They already have a seat with {@party(current).name}.")
  }

  @seats.put(player_id, party)
}

pub fn State.unseat(edit self, tx: Tx, player_id: Str, party: Int) {
  @check_may_seat(tx, party)
  if @seats.get(player_id) == party { @seats.remove(player_id) }
}

fn State.check_may_seat(self, tx: Tx, party: Int) {
  name = @party(party).name
  if not @may_seat(tx.user_id, tx.role, party) {
    fail calls.forbidden("Only the organizer and the game master of {name} can change its seats.")
  }
}
