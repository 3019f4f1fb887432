// Finds what a change to the accepted scores would overturn. A session has played who held each of
// its places on each of its days, both in truth and as far as its players knew.
import ../share/calendar { Day }
import ../share/standings { Score, holder, influence }
import ../share/world { Faction, Place }
import ./session { Session, SessionId }

// For a stretch of days that begins on `day`, a session would have been played under a different
// holder. If it `is_secret`, only game masters could tell.
pub data Overturn {
  party: Int,
  session: Int,
  place: Place,
  day: Day,
  was: Faction?,
  becomes: Faction?,
  is_secret: Bool,
  last_day: Day? = none,  // An older ruling saved only its first day.
}

pub fn Overturn.until(self) -> Day { @last_day else @day }

pub fn Overturn.session_id(self) -> SessionId { SessionId { party: @party, number: @session } }

// The scores that count, as they really are and as players come to know them.
pub data Board { truth: List<Score>, known: List<Score> }

spec fn keeps_holder(before: [Score], after: [Score], session: Session, place: Place) -> Bool {
  every day: Day {
    if session.first_day <= day <= session.last_day {
      holder(before, place, day) == holder(after, place, day)
    }
  }
}

// Whether a session still stands as it was played, going by one side of the board.
pub spec fn stands(before: [Score], after: [Score], session: Session) -> Bool {
  if max(before.size, after.size) > Size.max_items() { return true }  // No real list is so long.
  every place in session.places { keeps_holder(before, after, session, place) }
}

spec fn Board.keeps(self, before: Board, session: Session) -> Bool {
  stands(before.truth, @truth, session) and stands(before.known, @known, session)
}

// Whether a place has the same holder on a day.
pub spec fn is_held_alike(before: [Score], after: [Score], place: Place, day: Day) -> Bool {
  if max(before.size, after.size) > Size.max_items() { return true }
  holder(before, place, day) == holder(after, place, day)
}

pub spec fn names(overturns: [Overturn], id: SessionId) -> Bool {
  any it in overturns { it.party == id.party and it.session == id.number }
}

// A place on one of a session's days, in truth or as players knew it.
pub spec data Spot { session: SessionId, place: Place, day: Day, in_truth: Bool }

pub spec fn Spot.is_played_in(self, session: Session) -> Bool {
  session.places.has(@place) and session.first_day <= @day <= session.last_day
}

pub spec fn Spot.holder(self, truth: [Score], known: [Score]) -> Faction? {
  scores = if @in_truth { truth } else { known }
  if scores.size > Size.max_items() { none } else { holder(scores, @place, @day) }
}

// Whether this says that a spot would go to this holder. What players could tell isn't secret.
pub spec fn Overturn.gives(self, spot: Spot, becomes: Faction?) -> Bool {
  (@party, @session, @place) == (spot.session.party, spot.session.number, spot.place)
    and @day <= spot.day <= @until()
    and @becomes == becomes
    and (if @is_secret { spot.in_truth })
}

pub spec fn lists(overturns: [Overturn], spot: Spot, becomes: Faction?) -> Bool {
  any it in overturns { it.gives(spot, becomes) }
}

// Whether they give a place's new holder, for each of a session's days on which it has one.
spec fn lists_each_day(
  overturns: [Overturn],
  before: Board,
  after: Board,
  id: SessionId,
  session: Session,
  place: Place,
) -> Bool {
  every spot: Spot {
    becomes = spot.holder(after.truth, after.known)
    if spot.session == id
        and spot.place == place
        and session.first_day <= spot.day <= session.last_day
        and becomes != spot.holder(before.truth, before.known) {
      lists(overturns, spot, becomes)
    }
  }
}

// Whether this is what really happens to one of a session's places, on each of these days.
pub spec fn Overturn.is_true_of(self, before: [Score], after: [Score], session: Session) -> Bool {
  claim if result {
    not is_held_alike(before, after, @place, @day) and not stands(before, after, session)
  }

  max(before.size, after.size) <= Size.max_items()
    and session.places.has(@place)
    and session.first_day <= @day <= @until() <= session.last_day
    and @was != @becomes
    and every day: Day {
      if @day <= day <= @until() {
        @was == holder(before, @place, day) and @becomes == holder(after, @place, day)
      }
    }
}

// The sessions that an entry in an open one can't overturn without a ruling. Its own is still being
// written up. A day's second sitting may also change what its first left, until the party has gone
// past that day.
pub fn protected_from_open(
  sessions: [(SessionId, Session)],
  own_id: SessionId,
  own: Session,
) -> List<(SessionId, Session)> {
  spec has_gone_past = any other in sessions {
    other.0 != own_id and other.0.party == own_id.party and other.1.last_day > own.first_day
  }

  claim every item: (SessionId, Session) {
    result.has(item)
      == (sessions.has(item)
        and item.0 != own_id
        and (has_gone_past
          or item.0.party != own_id.party
          or item.0.number > own_id.number
          or item.1.last_day != own.first_day))
  }

  others = sessions.filter(((id, _)) => id != own_id)
  if others.any(((id, session)) => id.party == own_id.party and session.last_day > own.first_day) {
    return others
  }

  others.filter(((id, session)) => {
    id.party != own_id.party or id.number > own_id.number or session.last_day != own.first_day
  })
}

// What going from the board `before` to the one `after` would overturn in these sessions.
pub fn overturned(before: Board, after: Board, sessions: [(SessionId, Session)]) -> List<Overturn> {
  claim result.is_empty() == every item in sessions { after.keeps(before, item.1) }
  claim every item in sessions {
    after.keeps(before, item.1)
      or result.any(it => it.party == item.0.party and it.session == item.0.number)
  }

  claim every item in sessions {
    every place in item.1.places { lists_each_day(result, before, after, item.0, item.1, place) }
  }

  claim every it in result {
    any item in sessions {
      it.party == item.0.party
        and it.session == item.0.number
        and if it.is_secret {
          it.is_true_of(before.truth, after.truth, item.1)
        } else {
          it.is_true_of(before.known, after.known, item.1)
        }
    }
  }

  changed = changed_scores(before.truth, after.truth) + changed_scores(before.known, after.known)
  var found = List<Overturn>()
  for done, (id, session) in sessions {
    invariant every item in sessions[..done] {
      every place in item.1.places { lists_each_day(found, before, after, item.0, item.1, place) }
    }

    spec earlier = found
    for at, place in session.places {
      invariant every it in earlier { found.has(it) }
      invariant every other in session.places[..at] {
        lists_each_day(found, before, after, id, session, other)
      }

      if not reaches(changed, place, session.last_day) { continue }
      found.append(overturned_at(before, after, id, session, place))
    }
  }

  prove every item in sessions { after.keeps(before, item.1) or names(found, item.0) } by {
    unnamed_session_stands(found, before, after, item.0, item.1)
  }

  found
}

proof fn unnamed_session_stands(
  overturns: [Overturn],
  before: Board,
  after: Board,
  id: SessionId,
  session: Session,
) {
  require every place in session.places {
    lists_each_day(overturns, before, after, id, session, place)
  }

  claim after.keeps(before, session) or names(overturns, id)

  if names(overturns, id) { return }
  prove every place in session.places {
    every day: Day {
      if session.first_day <= day <= session.last_day {
        is_held_alike(before.truth, after.truth, place, day)
          and is_held_alike(before.known, after.known, place, day)
      }
    }
  } by {
    (truth, known) = (
      Spot { session: id, place, day, in_truth: true },
      Spot { session: id, place, day, in_truth: false },
    )
    prove not lists(overturns, truth, truth.holder(after.truth, after.known))
    prove not lists(overturns, known, known.holder(after.truth, after.known))
  }
}

// What players would see, and then the truth, on the days when that's something else.
fn overturned_at(
  before: Board,
  after: Board,
  id: SessionId,
  session: Session,
  place: Place,
) -> List<Overturn> {
  proved require session.places.has(place)
  claim every it in result {
    it.party == id.party
      and it.session == id.number
      and if it.is_secret {
        it.is_true_of(before.truth, after.truth, session)
      } else {
        it.is_true_of(before.known, after.known, session)
      }
  }

  claim lists_each_day(result, before, after, id, session, place)

  known = shifts(before.known, after.known, session, place)
  truth = shifts(before.truth, after.truth, session, place)
  hidden = List.filled_by(truth.size, i => if truth[i] == known[i] { Shift {} } else { truth[i] })
  stretches(known, id, session, place, false) + stretches(hidden, id, session, place, true)
}

// The scores in both lists, apart from those that they both begin with and both end with. Most
// changes can't reach most sessions, and this spares working through those day by day.
fn changed_scores(before: [Score], after: [Score]) -> List<Score> {
  claim every place: Place {
    every day: Day {
      reaches(result, place, day) or holder(before, place, day) == holder(after, place, day)
    }
  }

  shortest = min(before.size, after.size)
  var start = 0, end = 0
  while start < shortest and before[start] == after[start] { start += 1 }

  while start + end < shortest and before[before.size - 1 - end] == after[after.size - 1 - end] {
    end += 1
  }

  (removed, added) = (before[start..before.size - end], after[start..after.size - end])
  changed = removed + added
  prove every place: Place {
    every day: Day {
      reaches(changed, place, day) or holder(before, place, day) == holder(after, place, day)
    }
  } by {
    if not reaches(changed, place, day) {
      middles_out_of_reach(
        before,
        after,
        before[..start],
        removed,
        added,
        before[before.size - end..],
        place,
        day,
      )
    }
  }

  changed
}

fn reaches(scores: [Score], place: Place, day: Day) -> Bool {
  scores.any(it => it.place == place and it.day <= day)
}

proof fn middles_out_of_reach(
  before: [Score],
  after: [Score],
  head: [Score],
  removed: [Score],
  added: [Score],
  tail: [Score],
  place: Place,
  day: Day,
) {
  require before == head + removed + tail and after == head + added + tail
  require not reaches(removed, place, day) and not reaches(added, place, day)
  claim holder(before, place, day) == holder(after, place, day)

  prove every faction: Faction {
    influence(before, place, faction, day) == influence(after, place, faction, day)
  } by {
    middle_adds_nothing(before, head, removed, tail, place, faction, day)
    middle_adds_nothing(after, head, added, tail, place, faction, day)
  }
}

proof fn middle_adds_nothing(
  whole: [Score],
  head: [Score],
  middle: [Score],
  tail: [Score],
  place: Place,
  faction: Faction,
  day: Day,
) {
  require whole == head + middle + tail and not reaches(middle, place, day)
  claim influence(whole, place, faction, day)
    == influence(head, place, faction, day) + influence(tail, place, faction, day)
}

// Who held a place on one day, and who would instead. They may be the same.
data Shift { was: Faction? = none, becomes: Faction? = none }

// One for each of a session's days.
fn shifts(before: [Score], after: [Score], session: Session, place: Place) -> List<Shift> {
  claim result.size == session.last_day - session.first_day + 1
  claim every day: Day {
    if session.first_day <= day <= session.last_day {
      result[day - session.first_day]
        == Shift { was: holder(before, place, day), becomes: holder(after, place, day) }
    }
  }

  // A place only changes hands on a day when something is scored there.
  turning_days = days_scored(before, place, session) + days_scored(after, place, session)
  var found = List<Shift>(), shift = Shift {}
  for day in session.first_day..=session.last_day {
    invariant found.size == day - session.first_day and (found.is_empty() or found.last() == shift)
    invariant every earlier: Day {
      if session.first_day <= earlier < day {
        found[earlier - session.first_day]
          == Shift { was: holder(before, place, earlier), becomes: holder(after, place, earlier) }
      }
    }

    if day == session.first_day or turning_days.has(day) {
      shift = Shift { was: holder(before, place, day), becomes: holder(after, place, day) }
    } else {
      proof quiet_day_keeps_holder(before, place, day)
      proof quiet_day_keeps_holder(after, place, day)
    }

    found.push(shift)
  }

  found
}

// Joins each run of a session's days on which the holder would differ in the same way.
fn stretches(
  days: [Shift],
  id: SessionId,
  session: Session,
  place: Place,
  is_secret: Bool,
) -> List<Overturn> {
  proved require days.size == session.last_day - session.first_day + 1
  claim every it in result {
    (it.party, it.session, it.place, it.is_secret) == (id.party, id.number, place, is_secret)
      and it.is_run_in(days, session.first_day)
  }

  claim every day: Day {
    if session.first_day <= day <= session.last_day {
      days[day - session.first_day].was == days[day - session.first_day].becomes
        or result.any(it => it.day <= day <= it.until())
    }
  }

  var found = List<Overturn>(), start = 0
  for at, shift in days {
    invariant 0 <= start <= at and every i in start..at { at < days.size and days[i] == days[at] }
    invariant every it in found {
      (it.party, it.session, it.place, it.is_secret) == (id.party, id.number, place, is_secret)
        and it.is_run_in(days, session.first_day)
    }

    invariant every day: Day {
      if session.first_day <= day < session.first_day + start {
        days[day - session.first_day].was == days[day - session.first_day].becomes
          or found.any(it => it.day <= day <= it.until())
      }
    }

    if days.get(at + 1) == shift { continue }
    if shift.was != shift.becomes {
      found.push(Overturn {
        party: id.party,
        session: id.number,
        place,
        day: Day(session.first_day + start),
        last_day: Day(session.first_day + at),
        was: shift.was,
        becomes: shift.becomes,
        is_secret,
      })
    }

    start = at + 1
  }

  found
}

spec fn Overturn.is_run_in(self, days: [Shift], first_day: Day) -> Bool {
  first_day <= @day <= @until() < first_day + days.size and @was != @becomes and every day: Day {
    if @day <= day <= @until() {
      days[day - first_day] == Shift { was: @was, becomes: @becomes }
    }
  }
}

fn days_scored(scores: [Score], place: Place, session: Session) -> List<Day> {
  claim every it in scores {
    if it.place == place and session.first_day <= it.day <= session.last_day { result.has(it.day) }
  }

  scores.filter(it => session.covers(it.day) and it.place == place).map(it => it.day)
}

proof fn quiet_day_keeps_holder(scores: [Score], place: Place, day: Day) {
  require day > 0 and every it in scores { it.place != place or it.day != day }
  claim holder(scores, place, day) == holder(scores, place, day - 1)

  prove every faction: Faction {
    influence(scores, place, faction, day) == influence(scores, place, faction, day - 1)
  }
}

pub proof fn same_past_gives_same_holder(a: [Score], b: [Score], place: Place, day: Day) {
  require a.filter(it => it.day <= day) == b.filter(it => it.day <= day)
  claim is_held_alike(a, b, place, day)

  if max(a.size, b.size) > Size.max_items() { return }
  prove every faction: Faction {
    influence(a, place, faction, day) == influence(b, place, faction, day)
  } by {
    only_the_past_counts(a, place, faction, day)
    only_the_past_counts(b, place, faction, day)
  }
}

proof fn only_the_past_counts(scores: [Score], place: Place, faction: Faction, day: Day) {
  require scores.size <= Size.max_items()

  spec past = scores.filter(it => it.day <= day)
  claim influence(scores, place, faction, day) == influence(past, place, faction, day)
}
