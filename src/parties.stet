// The parties, and who runs each.
import calls { Edit }
import unicode
import server/backend { Staff, Tx }
import ../share/roles
import ./account
import ./state { database, PartyName, State }

pub data Details { name: PartyName, game_master_id: Text }
pub data ListedParty { key id: Int, details: Details, game_master: Text, may_seat: Bool }
pub data Person { key id: Text, name: Text }

fn details_of(party: state.Party) -> Details {
  Details { name: party.name, game_master_id: party.game_master_id }
}

export query list(staff: Staff, db: State) -> List<ListedParty> {
  db.parties.all().to_list().map(((id, party)) => ListedParty {
    id,
    details: details_of(party),
    game_master: account.name_of(db, party.game_master_id),
    may_seat: db.may_seat(staff.id, staff.role, id),
  })
}

// Everyone who could be given a party to run.
export query game_masters(_staff: Staff) -> List<Person> {
  able = database.members().list().items.filter(member => can_run(member.role, member.disabled))
  able.map(member => Person { id: member.id, name: account.name_of(database.state(), member.id) })
}

export mutation add(_staff: Staff, edit db: State, edit tx: Tx, details: Details) {
  state.check_organizer(tx)
  save(edit db, tx, db.parties.size() + 1, details)
}

export mutation update(
  _staff: Staff,
  edit db: State,
  edit tx: Tx,
  id: Int,
  change: Edit<Details>,
) -> Details {
  state.check_organizer(tx)
  details = change.over(details_of(db.party(id)))
  save(edit db, tx, id, details)
  details
}

fn can_run(rank: Int, is_disabled: Bool) -> Bool {
  roles.is_at_least(rank, :game_master) and not is_disabled
}

fn save(edit db: State, tx: Tx, id: Int, details: Details) {
  Details { name, game_master_id } = details
  if not (tx.members.get(game_master_id) is some(member)
      and can_run(member.role, member.disabled)) {
    fail calls.invalid("Choose one of the game masters.", field: "game_master_id")
  }

  key = unicode.name_key(name)
  if db.parties.all()
      .to_list()
      .any(((other_id, other)) => other_id != id and unicode.name_key(other.name) == key) {
    fail calls.invalid("Another party has that name.", field: "name")
  }

  db.parties.put(id, state.Party { name, game_master_id })
}
