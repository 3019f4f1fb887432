// A slow, plain model of a campaign, written from NOTES.md, that shares no code with the server. It
// only knows two factions and two places, so that drawn entries often collide. changes.tests plays
// it against the store, and routes.tests against the server.
import ../share/standings { Score }
import ../share/world { Faction, Place }
import ./entry { EntryId }
import ./fact { Exposure, Fact }
import ./session { Places, Session, SessionId }

pub type Small = Int where 0 <= it <= 3
pub type Start = Int where 0 <= it <= 9
pub type Swing = Int where -7 <= it <= 7 and it != 0
pub type Venue = harbor | mirefen | both

pub data DrawnScore {
  offset: Small,
  is_guild: Bool,
  points: Swing,
  is_harbor: Bool,
  is_secret: Bool,
}

pub data DrawnSession { first_day: Start, length: Small, venue: Venue }

// Each step's number picks one of the sessions or the entries so far.
pub type Step =
  | record_session(Bool, DrawnSession)
  | amend_session(u8, DrawnSession)
  | tick_places(u8, Venue)
  | delete_session(u8)
  | set_closed(u8, Bool)
  | add(u8, DrawnScore)
  | expose(u8, u8, Small)
  | amend(u8, DrawnScore)
  | strike(u8)
  | approve(u8)
  | reject(u8)
  | withdraw(u8)

// A step, once what it picks has been found.
pub type Action =
  | record_session(Int, Session)
  | amend_session(SessionId, Session)
  | delete_session(SessionId)
  | set_closed(SessionId, Bool)
  | add(EntryId, Fact)
  | change(EntryId, Fact?)
  | rule(EntryId, Bool)
  | withdraw(EntryId)

pub data Sitting {
  id: SessionId,
  session: Session,
  is_in_ruling: Bool = false,
  is_closed: Bool = false,
  was_reopened: Bool = false,
}

// An entry, or if it has a `secret`, an exposure.
pub data Modeled {
  id: EntryId,
  secret: EntryId? = none,
  counts: Fact? = none,
  is_waiting: Bool = false,
  wants: Fact? = none,
  sent: Int = 0,  // higher for a change that began to wait later
}

pub data Model { sittings: List<Sitting> = [], entries: List<Modeled> = [] }

// Two parties each play twice. Their days overlap, and party 1's sessions share one. Its first has
// a secret that takes the harbor.
pub const opening: List<Step> = [
  :record_session(true, DrawnSession { first_day: 0, length: 3, venue: :harbor }),
  :add(0, DrawnScore { offset: 1, is_guild: false, points: 5, is_harbor: true, is_secret: true }),
  :record_session(true, DrawnSession { first_day: 3, length: 3, venue: :both }),
  :record_session(false, DrawnSession { first_day: 2, length: 3, venue: :mirefen }),
  :record_session(false, DrawnSession { first_day: 8, length: 3, venue: :harbor }),
]

// ## From a step to an action

// Returns none if there's nothing to pick.
pub fn Model.action_for(self, step: Step) -> Action? {
  match step {
    :record_session(is_first, drawn) =>
      :record_session(if is_first { 1 } else { 2 }, session_of(drawn))
    :amend_session(pick, drawn) =>
      :amend_session((try picked(@sittings, pick)).id, session_of(drawn))
    :tick_places(pick, venue) => {
      Sitting { id, session, .. } = try picked(@sittings, pick)
      :amend_session(id, Session { ..session, places: places_of(venue), recap: "Amended" })
    }
    :delete_session(pick) => :delete_session(try @usually_open(pick))
    :set_closed(pick, true) => :set_closed(try @usually_open(pick), true)
    :set_closed(pick, false) => :set_closed((try picked(@sittings, pick)).id, false)
    :add(pick, drawn) => {
      session = (try picked(@sittings, pick)).id
      :add(@next_in(session), :score(@score_in(session, drawn)))
    }
    :expose(pick, which, offset) => {
      session = (try picked(@sittings, pick)).id
      :add(@next_in(session), @exposure_in(session, try @usually_secret(which), offset))
    }
    :amend(pick, drawn) => {
      Modeled { id, secret, .. } = try picked(@entries, pick)
      about = secret else return :change(id, :score(@score_in(id.session, drawn)))
      :change(id, @exposure_in(id.session, about, drawn.offset))
    }
    :strike(pick) => :change((try picked(@entries, pick)).id, none)
    :approve(pick) => :rule(try @usually_waiting(pick), true)
    :reject(pick) => :rule(try @usually_waiting(pick), false)
    :withdraw(pick) => :withdraw(try @usually_waiting(pick))
  }
}

fn picked<T: Copy>(items: [T], pick: u8) -> T? {
  if items.is_empty() { none } else { items[Int(pick) % items.size] }
}

fn Model.usually_open(self, pick: u8) -> SessionId? {
  open = @sittings.filter(it => not it.is_closed)
  (if pick % 3 == 2 or open.is_empty() { picked(@sittings, pick) } else { picked(open, pick) })?.id
}

fn Model.next_in(self, session: SessionId) -> EntryId {
  EntryId { session, number: @entries.count(it => it.id.session == session) + 1 }
}

fn Model.usually_secret(self, pick: u8) -> EntryId? {
  secrets = @entries.filter(it => it.counts is some(:score(score)) and score.is_secret)
  (if pick % 5 == 4 or secrets.is_empty() {
    picked(@entries, pick)
  } else {
    picked(secrets, pick)
  })?.id
}

fn Model.usually_waiting(self, pick: u8) -> EntryId? {
  waiting = @entries.filter(it => it.is_waiting)
  (if pick % 5 == 4 or waiting.is_empty() {
    picked(@entries, pick)
  } else {
    picked(waiting, pick)
  })?.id
}

fn places_of(venue: Venue) -> Places {
  match venue {
    :harbor => [:harbor]
    :mirefen => [:mirefen]
    :both => [:harbor, :mirefen]
  }
}

fn session_of(drawn: DrawnSession) -> Session {
  Session {
    title: "Drawn",
    first_day: drawn.first_day,
    last_day: drawn.first_day + drawn.length,
    places: places_of(drawn.venue),
    recap: "",
  }
}

// Its day may come after a short session's last.
fn Model.score_in(self, session: SessionId, drawn: DrawnScore) -> Score {
  Score {
    day: @session(session).first_day + drawn.offset,
    faction: if drawn.is_guild { Faction.tide_guild } else { :gull_runners },
    points: drawn.points,
    place: if drawn.is_harbor { Place.harbor } else { :mirefen },
    note: "Drawn",
    is_secret: drawn.is_secret,
  }
}

fn Model.exposure_in(self, session: SessionId, secret: EntryId, offset: Small) -> Fact {
  day = @session(session).first_day + offset
  :exposure(Exposure { secret, day, account: if offset % 2 == 0 { "Even" } else { "Odd" } })
}

// ## What should be so

pub fn Model.session(self, id: SessionId) -> Session {
  @sittings.first_where(it => it.id == id)?.session else panic("no such session")
}

pub fn Model.is_closed(self, id: SessionId) -> Bool {
  @sittings.any(it => it.id == id and it.is_closed)
}

pub fn Model.date_of(self, party: Int) -> Int {
  @sittings.filter(it => it.id.party == party).map(it => Int(it.session.last_day)).max() else 0
}

// An entry as a reader has it. `told` is the day, party and account of each exposure.
pub data Known { session: SessionId, score: Score, happened_on: Int, told: List<(Int, Int, Text)> }

// What a party's players may know, or with none, all that counts. It's in the order of the ids.
pub fn Model.known_to(self, party: Int?) -> List<Known> {
  in_order = @entries.sorted_by(it => (it.id.session.party, it.id.session.number, it.id.number))
  today = if party is some(own) { @date_of(own) } else { Int.max_value() }
  in_order.filter_map(entry => {
    some(:score(score)) = entry.counts else return none
    told = told_of(in_order, entry.id, score, today).sorted_by(it => it.0)
    known = Known { session: entry.id.session, score, happened_on: score.day, told }
    if party is none or (not score.is_secret and score.day <= today) { return known }
    Known { ..known, score: Score { ..score, day: (try told.first()).0, is_secret: false } }
  })
}

// The exposures that have had effect on an entry by `today`.
fn told_of(entries: [Modeled], id: EntryId, score: Score, today: Int) -> List<(Int, Int, Text)> {
  entries.filter_map(other => {
    some(:exposure(it)) = other.counts else return none
    if it.secret != id or not score.is_secret or not (score.day <= it.day <= today) { return none }
    (Int(it.day), other.id.session.party, "{it.account}")
  })
}

fn holder_among(entries: [Modeled], place: Place, day: Int, in_truth: Bool) -> Faction? {
  scores = entries.filter_map(entry => {
    some(:score(score)) = entry.counts else return none
    is_hidden = score.is_secret and told_of(entries, entry.id, score, day).is_empty()
    if is_hidden and not in_truth { none } else { score }
  })

  holder_in(scores, place, day)
}

pub fn holder_in(scores: [Score], place: Place, day: Int) -> Faction? {
  var guild = 0, gulls = 0
  for score in scores {
    if score.place != place or score.day > day { continue }

    if score.faction is :tide_guild { guild += score.points } else { gulls += score.points }
  }

  if guild >= 5 and guild > gulls { return :tide_guild }
  if gulls >= 5 and gulls > guild { return :gull_runners }
  none
}

// The sessions that would be overturned if an entry counted as `wanted`, by party and number.
pub fn Model.upset_by(self, id: EntryId, wanted: Fact?) -> List<(Int, Int)> {
  after = @entries.filter(it => it.id != id) + [Modeled { id, counts: wanted }]
  (is_open, began) = (not @is_closed(id.session), @session(id.session).first_day)
  others = @sittings.filter(it => it.id.party == id.session.party and it.id != id.session)
  has_gone_past = others.any(it => it.session.last_day > began)
  var upset = Set<(Int, Int)>()
  for Sitting { id: other, session, .. } in @sittings {
    is_earlier = other.party == id.session.party and other.number < id.session.number
    if is_open and other == id.session { continue }
    if is_open and is_earlier and session.last_day == began and not has_gone_past { continue }
    for place in session.places {
      for day in session.first_day..=session.last_day {
        for in_truth in [true, false] {
          if holder_among(@entries, place, day, in_truth)
              != holder_among(after, place, day, in_truth) {
            upset.add((other.party, other.number))
          }
        }
      }
    }
  }

  upset.keys().sorted()
}

// One line of a card.
pub data Stretch {
  session: SessionId,
  place: Place,
  day: Int,
  last_day: Int,
  was: Faction?,
  becomes: Faction?,
  is_secret: Bool,
}

pub fn sorted_stretches(stretches: [Stretch]) -> List<Stretch> {
  stretches.sorted_by(it => (it.session.key(), Int(it.place), it.day, it.is_secret))
}

// What a card should say if an entry were to count as `wanted`.
pub fn Model.stretches(self, id: EntryId, wanted: Fact?) -> List<Stretch> {
  after = @entries.filter(it => it.id != id) + [Modeled { id, counts: wanted }]
  named = @upset_by(id, wanted)
  var found = List<Stretch>()
  for Sitting { id: other, session, .. } in @sittings {
    if not named.has(other.key()) { continue }
    for place in session.places {
      for day in session.first_day..=session.last_day {
        known = (holder_among(@entries, place, day, false), holder_among(after, place, day, false))
        truth = (holder_among(@entries, place, day, true), holder_among(after, place, day, true))
        for ((was, becomes), is_secret) in [(known, false), (truth, true)] {
          if was == becomes or (is_secret and truth == known) { continue }
          today = Stretch { session: other, place, day, last_day: day, was, becomes, is_secret }
          match found.find_where(it => it == Stretch { ..today, day: it.day, last_day: day - 1 }) {
            some(running) => found[running].last_day = day
            none => found.push(today)
          }
        }
      }
    }
  }

  sorted_stretches(found)
}

// A place that would have another holder on one of a session's days.
data Handover { session: SessionId, place: Place, day: Int, becomes: Faction?, in_truth: Bool }

fn Model.handovers(self, waiting: Modeled) -> List<Handover> {
  after =
    @entries.filter(it => it.id != waiting.id) + [Modeled { ..waiting, counts: waiting.wants }]
  named = @upset_by(waiting.id, waiting.wants)
  var found = List<Handover>()
  for Sitting { id, session, .. } in @sittings {
    if not named.has((id.party, id.number)) { continue }
    for place in session.places {
      for in_truth in [true, false] {
        for day in session.first_day..=session.last_day {
          becomes = holder_among(after, place, day, in_truth)
          if becomes == holder_among(@entries, place, day, in_truth) { continue }
          found.push(Handover { session: id, place, day, becomes, in_truth })
        }
      }
    }
  }

  found
}

// Presses "Approve all" on a page that's up to date, and returns the entries that were approved.
pub fn Model.approve_all(edit self, session: SessionId) -> List<EntryId> {
  group = @entries.filter(it => it.is_waiting and it.id.session == session).sorted_by(it => it.sent)
  cards = group.map(it => @handovers(it))
  var approved = List<EntryId>()
  for i, waiting in group {
    was_shown = @handovers(waiting)
      .all(it => cards[i].has(it) or cards[i].has(Handover { ..it, in_truth: false }))
    if was_shown and @apply(:rule(waiting.id, true)) { approved.push(waiting.id) }
  }

  approved
}

// Returns false if the action should be refused, even from the right person.
pub fn Model.apply(edit self, action: Action) -> Bool {
  match action {
    :record_session(party, session) => {
      last = @sittings.filter(it => it.id.party == party).map(it => it.id.number).max() else 0
      for edit sitting in @sittings {
        if sitting.id.party == party { sitting.is_closed = true }
      }

      @sittings.push(Sitting { id: SessionId { party, number: last + 1 }, session })
    }
    :amend_session(id, session) => {
      was = @session(id)
      is_moved = (was.first_day, was.last_day) != (session.first_day, session.last_day)
      is_unticked = was.places.any(place => not session.places.has(place))
      if @is_closed(id) and (is_moved or is_unticked) { return false }
      own = @entries.filter(it => it.id.session == id)
      if not own.all(it => fits(it.counts, session) and fits(it.wants, session)) { return false }
      for edit sitting in @sittings {
        if sitting.id == id { sitting.session = session }
      }
    }
    :delete_session(id) => {
      if @entries.any(it => it.id.session == id)
          or @sittings.any(it => it.id == id and (it.is_in_ruling or it.is_closed)) {
        return false
      }

      @sittings.retain(it => it.id != id)
    }
    :set_closed(id, is_closed) => {
      if @is_closed(id) == is_closed { return false }
      for edit sitting in @sittings {
        if sitting.id != id { continue }
        sitting.is_closed = is_closed
        if not is_closed { sitting.was_reopened = true }
      }
    }
    :add(id, fact) => {
      if not @allows(id, fact) { return false }
      @entries.push(Modeled { id, secret: if fact is :exposure(it) { it.secret } else { none } })
      return @propose(id, fact)
    }
    :change(id, wanted) => return @propose(id, wanted)
    :rule(id, is_approved) => {
      at = @position_of(id)
      Modeled { secret, counts, is_waiting, wants, .. } = copy @entries[at]
      if not is_waiting { return false }
      named = @upset_by(id, wants)
      for edit sitting in @sittings {
        if not named.has((sitting.id.party, sitting.id.number)) { continue }
        sitting.is_in_ruling = true
        if not is_approved { sitting.is_closed = true }
      }

      @entries[at] = Modeled { id, secret, counts: if is_approved { wants } else { counts } }
    }
    :withdraw(id) => {
      at = @position_of(id)
      if not @entries[at].is_waiting { return false }
      @entries[at] = Modeled { ..@entries[at], is_waiting: false, wants: none }
    }
  }

  true
}

fn Model.propose(edit self, id: EntryId, wanted: Fact?) -> Bool {
  at = @position_of(id)
  if @entries[at].is_waiting or not @allows(id, wanted) { return false }
  sent = (@entries.map(it => it.sent).max() else 0) + 1
  @entries[at] = if @upset_by(id, wanted).is_empty() {
    Modeled { ..@entries[at], counts: wanted }
  } else {
    Modeled { ..@entries[at], is_waiting: true, wants: wanted, sent }
  }

  true
}

fn Model.allows(self, id: EntryId, wanted: Fact?) -> Bool {
  if not fits(wanted, @session(id.session)) { return false }
  some(:exposure(exposure)) = wanted else return true
  @entries.any(it => {
    it.id == exposure.secret
      and it.counts is some(:score(score))
      and score.is_secret
      and score.day <= exposure.day
  })
}

fn Model.position_of(self, id: EntryId) -> Int {
  @entries.find_where(it => it.id == id) else panic("no such entry")
}

fn fits(fact: Fact?, session: Session) -> Bool {
  day = match fact {
    some(:score(score)) => score.day
    some(:exposure(exposure)) => exposure.day
    none => return true
  }

  session.first_day <= day and day <= session.last_day
}
