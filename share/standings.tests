pub fn score(day: Day, faction: Faction, points: Points, place: Place? = :harbor) -> Score {
  Score { day, faction, points, place, note: "Something happened", is_secret: false }
}

pub fn secret(day: Day, faction: Faction, points: Points, place: Place? = :harbor) -> Score {
  Score { day, faction, points, place, note: "Something hidden happened", is_secret: true }
}

test "a standing counts its own day, and nothing later" {
  scores = [
    score(12, :tide_guild, -3),
    score(10, :tide_guild, 7, place: none),
    score(10, :reed_clans, 1),
  ]
  expect [9, 10, 11, 12].map(day => standing(scores, :tide_guild, Day(day))) == [0, 7, 7, 4]
}

test "holding a place takes five points there, and more than anyone else" {
  scores = [
    score(1, :tide_guild, 4),
    score(1, :tide_guild, 20, place: :mirefen),
    score(2, :tide_guild, 1),
    score(3, :gull_runners, 5),
    score(4, :gull_runners, 1),
    score(5, :gull_runners, -9),
  ]

  expect holder(scores, :harbor, 1) is none
  expect holder(scores, :harbor, 2) == :tide_guild
  expect holder(scores, :harbor, 3) is none
  expect holder(scores, :harbor, 4) == :gull_runners
  expect holder(scores, :harbor, 5) == :tide_guild
}

test "level factions are in alphabetical order, and a loss goes below those with nothing" {
  scores = [
    score(1, :tide_guild, 6),
    score(1, :reed_clans, 6, place: none),
    score(1, :ashen_court, -2),
  ]
  rows = ranking(scores, 1)
  expect rows.map(row => (row.faction.name, row.total)) == [
    ("reed_clans", 6),
    ("tide_guild", 6),
    ("gull_runners", 0),
    ("iron_company", 0),
    ("lantern_order", 0),
    ("ashen_court", -2),
  ]
  expect rows[0].places.is_empty() and rows[1].places == [:harbor]
}

// Small numbers, so that drawn scores often meet on a day, in a place and at a tie.
pub type EarlyDay = Int where 0 <= it <= 9
pub type FewPoints = Int where -6 <= it <= 6 and it != 0

test "a place's reigns cover each day once, with that day's holder" (
  drawn: List<(EarlyDay, Faction, FewPoints, Bool)>,
) {
  scores = drawn.map(
    ((day, faction, points, is_here)) => score(
      day,
      faction,
      points,
      place: if is_here { :harbor } else { :mirefen },
    )
  )
  found = reigns(scores, :harbor, 2, 8)
  by_day = found.flat_map(reign => List.filled(reign.last_day - reign.first_day + 1, reign.holder))
  expect by_day == List.filled_by(7, i => holder(scores, :harbor, Day(i + 2)))
  for i in 1..found.size { expect found[i].holder != found[i - 1].holder }
}
