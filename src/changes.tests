// Plays drawn campaigns against the store, and against a slow, plain model that shares no code with
// it. The model only knows two factions and two places, so that drawn entries often collide.
import ../share/world { Faction, Place }

type Small = Int where 0 <= it <= 3
type Swing = Int where -7 <= it <= 7 and it != 0

data Drawn { offset: Small, is_guild: Bool, points: Swing, is_harbor: Bool, is_secret: Bool }

// Each step's number picks a session, or else one of the entries so far.
type Step =
  | add(Small, Drawn)
  | amend(u8, Drawn)
  | strike(u8)
  | approve(u8)
  | reject(u8)
  | withdraw(u8)

// Two parties each play twice. Their days overlap, and party 1's sessions share one.
data Sitting { party: Int, number: Int, first: Int, last: Int, places: List<Place> }

const sittings = [
  Sitting { party: 1, number: 1, first: 0, last: 3, places: [:harbor] },
  Sitting { party: 1, number: 2, first: 3, last: 6, places: [:harbor, :mirefen] },
  Sitting { party: 2, number: 1, first: 2, last: 5, places: [:mirefen] },
  Sitting { party: 2, number: 2, first: 8, last: 11, places: [:harbor] },
]

data Modeled {
  id: EntryId,
  sitting: Int,
  counts: Score? = none,
  is_waiting: Bool = false,
  wants: Score? = none,
}

fn holder_in(entries: [Modeled], place: Place, day: Int, with_secrets: Bool) -> Str {
  var guild = 0, gulls = 0
  for modeled in entries {
    score = modeled.counts else continue
    if score.place != place or score.day > day or (score.is_secret and not with_secrets) {
      continue
    }

    if score.faction is :tide_guild { guild += score.points } else { gulls += score.points }
  }

  if guild >= 5 and guild > gulls {
    "guild"
  } else if gulls >= 5 and gulls > guild {
    "gulls"
  } else {
    "nobody"
  }
}

fn upset_sittings(entries: [Modeled], at: Int, wanted: Score?) -> List<(Int, Int)> {
  var changed: List<Modeled> = entries, upset = Set<(Int, Int)>()
  changed[at].counts = wanted
  for index, sitting in sittings {
    own = entries[at].sitting
    if index == own or (own == 1 and index == 0) { continue }
    for place in sitting.places {
      for day in sitting.first..=sitting.last {
        for with_secrets in [true, false] {
          if holder_in(entries, place, day, with_secrets)
              != holder_in(changed, place, day, with_secrets) {
            upset.add((sitting.party, sitting.number))
          }
        }
      }
    }
  }

  upset.keys()
}

fn score_in(sitting: Int, drawn: Drawn) -> Score {
  Score {
    day: sittings[sitting].first + drawn.offset,
    faction: if drawn.is_guild { Faction.tide_guild } else { :gull_runners },
    points: drawn.points,
    place: if drawn.is_harbor { Place.harbor } else { :mirefen },
    note: "Drawn",
    is_secret: drawn.is_secret,
  }
}

fn new_campaign(tx: saved_state.Tx) -> State {
  var db = State {}
  for party in [1, 2] {
    db.parties.put(party, Party { name: "A party", game_master_id: tx.user_id })
  }

  for sitting in sittings {
    Sitting { party, first, last, places, .. } = sitting
    _ = db.add_session(tx, party, Session {
      title: "Drawn",
      first_day: first,
      last_day: last,
      places,
      recap: "",
    })
  }

  db
}

fn propose(edit db: State, tx: saved_state.Tx, edit model: List<Modeled>, at: Int, wanted: Score?) {
  id = model[at].id
  if model[at].is_waiting {
    expect db.change_entry(tx, id, wanted) fails _
    return
  }

  upset = upset_sittings(model, at, wanted)
  expect Set.of(db.overturned_by(id, wanted).map(it => (it.party, it.session))).keys() == upset
  db.change_entry(tx, id, wanted)
  if upset.is_empty() {
    model[at].counts = wanted
  } else {
    model[at] = Modeled { ..model[at], is_waiting: true, wants: wanted }
  }
}

fn take_step(edit db: State, tx: saved_state.Tx, edit model: List<Modeled>, step: Step) {
  match step {
    :add(sitting, drawn) => {
      session = SessionId { party: sittings[sitting].party, number: sittings[sitting].number }
      model.push(Modeled {
        id: EntryId { session, number: model.count(it => it.sitting == sitting) + 1 },
        sitting,
      })

      propose(edit db, tx, edit model, model.size - 1, score_in(sitting, drawn))
    }
    _ if model.is_empty() => {}
    :amend(pick, drawn) => {
      at = Int(pick) % model.size
      propose(edit db, tx, edit model, at, score_in(model[at].sitting, drawn))
    }
    :strike(pick) => propose(edit db, tx, edit model, Int(pick) % model.size, none)
    :approve(pick) | :reject(pick) | :withdraw(pick) => {
      edit modeled = model[Int(pick) % model.size]
      is_refused = if step is :withdraw(_) {
        db.withdraw(tx, modeled.id) fails _
      } else {
        db.rule_on(tx, modeled.id, step is :approve(_), "") fails _
      }

      expect is_refused != modeled.is_waiting
      if modeled.is_waiting and step is :approve(_) { modeled.counts = modeled.wants }
      modeled.is_waiting = false
    }
  }
}

test "what counts, what waits and which sessions are named all match the model" (
  steps: List<Step>,
) {
  var tx = saved_state.fake_tx("olga", Moment.epoch(), 5)
  var db = new_campaign(tx), model = List<Modeled>()
  for step in steps {
    take_step(edit db, tx, edit model, step)
    expect db.accepted_lines().map(line => line.score)
      == model.sorted_by(it => it.id.key()).filter_map(it => it.counts)
  }
}
