// What a list of scores adds up to on a given day. The page draws the board with these functions,
// and the server uses them to find what an entry would overturn.
import json { Json }
import ./calendar { Day }
import ./world { Faction, Place }

// A faction needs this much influence in a place to hold it.
pub const least_to_hold = 5

pub type Points = Int
  where -99 <= it <= 99 and it != 0, "Enter a gain from 1 to 99, or a loss from -1 to -99."

pub type Note = Text
  where not it.is_blank() and it.char_count() <= 300, "Say what happened, in up to 300 characters."

// A faction's gain or loss. If it has a place, it's also influence there.
pub data Score {
  day: Day,
  faction: Faction,
  points: Points,
  place: Place?,
  note: Note,
  is_secret: Bool,
}

pub Score is Json

// A faction's total at the end of `day`.
pub fn standing(scores: [Score], faction: Faction, day: Day) -> Int {
  claim result == scores.filter(it => it.faction == faction and it.day <= day).sum(it => it.points)

  scores.sum(it => if it.faction == faction and it.day <= day { it.points } else { 0 })
}

// The part of a faction's standing that it won or lost in one place.
pub fn influence(scores: [Score], place: Place, faction: Faction, day: Day) -> Int {
  claim result
    == scores
      .filter(it => it.place == place and it.faction == faction and it.day <= day)
      .sum(it => it.points)

  scores.sum(it => if it.place == place and it.faction == faction and it.day <= day {
    it.points
  } else {
    0
  })
}

// Every faction's influence, from one pass over the scores.
fn influences(scores: [Score], place: Place, day: Day) -> List<Int> {
  claim result.size == Faction.all.size
  claim every faction: Faction {
    result[Int(faction)] == influence(scores, place, faction, day)
  }

  var amounts = List.filled(Faction.all.size, 0)
  for score in scores {
    if score.place == place and score.day <= day { amounts[Int(score.faction)] += score.points }
  }

  amounts
}

spec fn holds(scores: [Score], place: Place, faction: Faction, day: Day) -> Bool {
  influence(scores, place, faction, day) >= 5 and every rival: Faction {
    rival == faction
      or influence(scores, place, rival, day) < influence(scores, place, faction, day)
  }
}

// A place is held by the faction that has more influence there than any other, and at least
// `least_to_hold`. A tie goes to nobody, so the answer never depends on who got there first.
pub fn holder(scores: [Score], place: Place, day: Day) -> Faction? {
  claim every faction: Faction { (result == faction) == holds(scores, place, faction, day) }

  amounts = influences(scores, place, day)
  var leader: Faction? = none, most = least_to_hold - 1
  for faction in Faction.all {
    amount = amounts[Int(faction)]
    if amount > most {
      leader = faction
      most = amount
    } else if amount == most {
      leader = none
    }
  }

  leader
}

pub proof fn order_of_arrival_makes_no_difference(
  scores: [Score],
  shuffled: [Score],
  faction: Faction,
  place: Place,
  day: Day,
) {
  require is_permutation(scores, shuffled)
  claim standing(scores, faction, day) == standing(shuffled, faction, day)
  claim holder(scores, place, day) == holder(shuffled, place, day)
}

pub data Standing { key faction: Faction, total: Int, places: List<Place> }

// Every faction, highest first. Those that are level are in alphabetical order.
pub fn ranking(scores: [Score], day: Day) -> List<Standing> {
  claim every row in result { row.total == standing(scores, row.faction, day) }
  claim every faction: Faction { result.any(row => row.faction == faction) }
  claim every i in 1..result.size { result[i - 1].total >= result[i].total }
  claim result.size == Faction.all.size
  claim every row in result {
    every place: Place {
      row.places.count_of(place) == if holds(scores, place, row.faction, day) { 1 } else { 0 }
    }
  }

  holders = Place.all.map(place => holder(scores, place, day))
  rows = Faction.all.map(faction => Standing {
    faction,
    total: standing(scores, faction, day),
    places: Place.all.filter(place => holders[Int(place)] == faction),
  })

  rows.sorted_by(row => -row.total)
}

// The factions that have won or lost anything in a place, with their influence, highest first.
pub fn contenders(scores: [Score], place: Place, day: Day) -> List<(Faction, Int)> {
  claim every item in result {
    item.1 == influence(scores, place, item.0, day) and item.1 != 0
  }

  claim every faction: Faction {
    influence(scores, place, faction, day) == 0 or result.any(item => item.0 == faction)
  }

  claim every i in 1..result.size { result[i - 1].1 >= result[i].1 }

  amounts = Faction.all.map(faction => (faction, influence(scores, place, faction, day)))
  amounts.filter(((_, amount)) => amount != 0).sorted_by(((_, amount)) => -amount)
}

// A stretch of days on which a place didn't change hands.
pub data Reign { holder: Faction?, first_day: Day, last_day: Day }

pub fn reigns(scores: [Score], place: Place, first_day: Day, last_day: Day) -> List<Reign> {
  here = scores.filter(score => score.place == place)
  turning_days = here.map(score => score.day).filter(day => first_day < day <= last_day)
  var found = List<Reign>()
  var current = Reign { holder: holder(here, place, first_day), first_day, last_day }
  for day in Set.of(turning_days.sorted()) {
    next = holder(here, place, day)
    if next == current.holder { continue }
    found.push(Reign { ..current, last_day: Day(day - 1) })
    current = Reign { holder: next, first_day: day, last_day }
  }

  found + [current]
}
