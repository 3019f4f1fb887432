// Which party each player sits with. That decides how much of the story they see.
import calls
import server/backend { Staff, Tx }
import ../share/roles
import ./account
import ./state { database, State }

// Names needn't be unique, so a game master goes by the address.
pub data Player { key id: Text, name: Text, email: Text, party: Int? }

export query players(staff: Staff) -> List<Player> {
  db = database.state()
  active = database.members().list().items.filter(it => is_player(it.role) and not it.disabled)
  active.map(member => Player {
    id: member.id,
    name: account.name_of(db, member.id),
    email: member.name,
    party: db.seat_of(staff, member.id),
  })
}

export mutation add(_staff: Staff, edit db: State, edit tx: Tx, party: Int, player_id: Text) {
  if not (tx.members.get(player_id) is some(member) and is_player(member.role)) {
    fail calls.invalid("Choose one of the players.", field: "player_id")
  }

  db.seat(tx, player_id, party)
}

export mutation remove(_staff: Staff, edit db: State, edit tx: Tx, party: Int, player_id: Text) {
  db.unseat(tx, player_id, party)
}

fn is_player(rank: Int) -> Bool { not roles.is_at_least(rank, :game_master) }
