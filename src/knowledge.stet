// What players may know of the accepted entries.
import ../share/calendar { Day }
import ../share/standings { Score }
import ./session { SessionId }

// An accepted entry's score, and the session that it was scored in.
pub data Line { session: SessionId, score: Score }

// Every total that players see is worked out from these lines, so none can hold any more.
pub fn known_to_players(lines: [Line], today: Day) -> List<Line> {
  claim every line in result { not line.score.is_secret and line.score.day <= today }
  claim every line in lines {
    line.score.is_secret or line.score.day > today or result.has(line)
  }

  lines.filter(line => not line.score.is_secret and line.score.day <= today)
}

// Wherever a secret or a later entry comes among the rest, players get just what they would have
// without it.
pub proof fn hidden_lines_leave_no_trace(
  earlier: [Line],
  hidden: Line,
  later: [Line],
  all: [Line],
  rest: [Line],
  today: Day,
) {
  require hidden.score.is_secret or hidden.score.day > today
  require all == earlier + [hidden] + later and rest == earlier + later
  claim known_to_players(all, today) == known_to_players(rest, today)
}
