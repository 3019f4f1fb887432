// The campaign as one person may know it.
import server/backend { User }
import ./state { State }

// `party` is the name of the party whose players see it this way, or none for a game master.
pub data Story { party: Text? }

export query so_far(user: User, db: State) -> Story {
  viewer = db.viewer(user)
  Story { party: if viewer.party is some(id) { db.party(id).name } else { none } }
}
