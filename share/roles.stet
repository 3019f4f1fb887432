// Each account has one role, which is saved as its rank (`user.role`). An export that takes `Staff`
// in place of `User` refuses anyone whose rank is below a game master's.
import calls

pub type Role = player | game_master | organizer

// The gap is for roles that are added later, since a saved rank can't change its meaning.
pub table Role.rank(self) -> Int {
  :player      => 0
  :game_master => 1
  :organizer   => 5
}

pub table Role.title(self) -> Str {
  :player      => "Player"
  :game_master => "Game master"
  :organizer   => "Organizer"
}

pub table Role.with_article(self) -> Str {
  :player      => "a player"
  :game_master => "a game master"
  :organizer   => "an organizer"
}

pub fn with_rank(rank: Int) -> Role {
  Role.all.filter(role => role.rank() <= rank).max_by(role => role.rank()) else :player
}

pub fn is_at_least(rank: Int, least: Role) -> Bool {
  // The rules and the code both call this, so only these claims would notice a mistake in it.
  claim if least is :game_master { result == (rank >= 1) }
  claim if least is :organizer { result == (rank >= 5) }

  rank >= least.rank()
}

pub fn check_at_least(rank: Int, least: Role) {
  if not is_at_least(rank, least) {
    fail calls.forbidden("Only {least.with_article()} can do that.")
  }
}
