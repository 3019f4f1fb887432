import ../share/standings { score, secret }
import ./campaign { session_on }

const feast = SessionId { party: 2, number: 1 }

// What would be overturned in a session that was played at the harbor on days 210 to 212.
fn at_midwinter(before: [Score], after: [Score]) -> List<(Day, Day, Faction?, Faction?, Bool)> {
  found =
    overturned(board_of(before), board_of(after), [(feast, session_on("The feast", 210, 212))])
  found.map(it => (it.day, it.until(), it.was, it.becomes, it.is_secret))
}

fn board_of(scores: [Score]) -> Board {
  Board { truth: scores, known: scores.filter(it => not it.is_secret) }
}

test "an earlier gain overturns a session only if it changes who held one of its places" {
  held = score(100, :tide_guild, 6)
  expect at_midwinter([held], [held, score(160, :gull_runners, 7)])
    == [(210, 212, :tide_guild, :gull_runners, false)]
  expect at_midwinter([held], [held, score(160, :gull_runners, 6)])
    == [(210, 212, :tide_guild, none, false)]
  expect at_midwinter([held], [held, score(160, :gull_runners, 5)]).is_empty()
  expect at_midwinter([held], [held, score(160, :gull_runners, 7, place: :mirefen)]).is_empty()
}

test "every day of a session counts, and no day outside it" {
  (held, gain) = (score(100, :tide_guild, 6), score(160, :gull_runners, 7))
  expect at_midwinter([held], [held, score(212, :gull_runners, 7)])
    == [(212, 212, :tide_guild, :gull_runners, false)]
  expect at_midwinter([held], [held, score(213, :gull_runners, 7)]).is_empty()

  retaken = score(210, :tide_guild, 5)
  expect at_midwinter([held, retaken], [held, retaken, gain]).is_empty()
  for_one_day = [held, retaken, score(211, :tide_guild, -5), score(212, :tide_guild, 5)]
  expect at_midwinter(for_one_day, for_one_day + [gain])
    == [(211, 211, :tide_guild, :gull_runners, false)]
}

test "a secret can overturn the truth, and telling it can overturn what the players knew" {
  (held, hidden, told) =
    (score(100, :tide_guild, 6), secret(160, :gull_runners, 7), score(160, :gull_runners, 7))
  expect at_midwinter([held], [held, hidden]) == [(210, 212, :tide_guild, :gull_runners, true)]
  expect at_midwinter([held, hidden], [held, told])
    == [(210, 212, :tide_guild, :gull_runners, false)]
}

test "a stretch is secret on just the days when players wouldn't see the same" {
  (held, gain) = (score(100, :tide_guild, 6), score(160, :gull_runners, 7))
  before = [held, secret(211, :reed_clans, 6), secret(212, :reed_clans, -6)]
  expect at_midwinter(before, before + [gain])
    == [(210, 212, :tide_guild, :gull_runners, false), (211, 211, none, :gull_runners, true)]
}

test "a party's last sitting is only open to change on the day that the next one begins" {
  (first, second) = (SessionId { party: 1, number: 1 }, SessionId { party: 1, number: 2 })
  morning = (first, session_on("Morning", 10, 15))
  expect not is_protected(morning, morning)
  expect not is_protected(morning, (second, session_on("Evening", 15, 16)))
  expect is_protected(morning, (second, session_on("Flashback", each(3, 14), 14)))
  expect is_protected((second, session_on("Evening", 15, 15)), (first, session_on("Noon", 15, 15)))
  expect is_protected(morning, (SessionId { party: 2, number: 2 }, session_on("Rivals", 15, 16)))
}

test "and only until another of that party's sessions goes past that day" {
  morning = (SessionId { party: 1, number: 1 }, session_on("Morning", 10, 15))
  evening = (SessionId { party: 1, number: 3 }, session_on("Evening", 15, 20))
  (party, number, last_day) = (each(1, 2), each(2, 4), each(Day(15), Day(16)))
  other = (SessionId { party, number }, session_on("Another", 0, last_day))
  expect is_protected(morning, evening, others: [other]) == (party == 1 and last_day == 16)
}

fn is_protected(
  played: (SessionId, Session),
  own: (SessionId, Session),
  others: [(SessionId, Session)] = [],
) -> Bool {
  protected_from_open(others + [played, own], own.0, own.1).has(played)
}
