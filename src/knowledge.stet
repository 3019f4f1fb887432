// What players may know of the accepted entries.
import ../share/calendar { Day }
import ../share/standings { Score }
import ./entry { EntryId }
import ./fact { Account, Exposure }
import ./session { SessionId }

// An exposure that has effect. It has no entry's number, since a gap in those would count secrets.
pub data Telling { session: SessionId, day: Day, account: Account }

// An accepted entry's score, and the session that it was scored in. The score is as it counts for
// the reader, so for players an exposed secret is public, and on the day that it came to light.
pub data Line { session: SessionId, score: Score, happened_on: Day, tellings: List<Telling> }

// `exposures` are all those that count, each with its session.
pub fn tellings(exposures: [(SessionId, Exposure)], id: EntryId, score: Score) -> List<Telling> {
  if not score.is_secret { return [] }
  exposures.filter_map(it => telling(it, id, score))
}

pub fn telling(recorded: (SessionId, Exposure), id: EntryId, score: Score) -> Telling? {
  (session, exposure) = recorded
  if exposure.secret != id or exposure.day < score.day { return none }
  Telling { session, day: exposure.day, account: exposure.account }
}

// How a line counts for players, once they've got far enough. It's none if they never learn of it.
pub fn Line.as_known(self) -> Score? {
  if not @score.is_secret { return @score }
  Score { ..@score, day: try @tellings.map(it => it.day).min(), is_secret: false }
}

pub fn Line.is_exposed_in(self, session: SessionId) -> Bool {
  @tellings.any(it => it.session == session)
}

pub fn Line.known_by(self, today: Day) -> Line? {
  score = try @as_known()
  if score.day > today { return none }
  Line { ..self, score, tellings: @tellings.filter(it => it.day <= today) }
}

// Every total that players see is worked out from these lines, so none can hold any more.
pub fn known_to_players(lines: [Line], today: Day) -> List<Line> {
  claim every line in result { not line.score.is_secret and line.score.day <= today }
  claim every line in result {
    every it in line.tellings { it.day <= today }
  }

  claim every line in lines {
    line.score.is_secret
      or line.score.day > today
      or result.any(it => it.session == line.session and it.score == line.score)
  }

  lines.filter_map(line => line.known_by(today))
}

// Wherever a later entry comes among the rest, or a secret that they haven't seen exposed, players
// get just what they would have without it.
pub proof fn hidden_lines_leave_no_trace(
  earlier: [Line],
  hidden: Line,
  later: [Line],
  all: [Line],
  rest: [Line],
  today: Day,
) {
  require if hidden.score.is_secret {
    every it in hidden.tellings { it.day > today }
  } else {
    hidden.score.day > today
  }

  require all == earlier + [hidden] + later and rest == earlier + later
  claim known_to_players(all, today) == known_to_players(rest, today)
}
