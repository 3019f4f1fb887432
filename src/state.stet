// What the server saves. access.stet says who may see it, changes.stet how it may be changed, and
// rules.stet what every change has to keep true.
part access
part changes
part knowledge_lemmas
part lemmas
part meaning
part rules

import calls
import server/backend { Staff, Tx, User }
import server/members
import server/rules { no_caller }
import server/saved_state
import server/store
import ../share/calendar
import ../share/calendar { Day }
import ../share/roles
import ../share/roles { Role }
import ../share/standings { Score }
import ../share/world { Faction, Place }
import ./canon
import ./canon { Board, Overturn, Spot }
import ./entry { Change, Entry, EntryId, Outcome, Reason, Ruling }
import ./fact { Exposure, Fact }
import ./knowledge
import ./knowledge { Line, Telling }
import ./row_lemmas
import ./session { Closing, Reopening, Session, SessionId }

// A form shows the message that follows each `where`.
pub type UserName = Text
  where not it.is_blank() and it.char_count() <= 100, "Enter a name of up to 100 characters."

pub type PartyName = Text
  where not it.is_blank() and it.char_count() <= 40, "Enter a name of up to 40 characters."

pub data Party { name: PartyName, game_master_id: Text }

// These find the entries that are waiting, and those whose rulings name a session.
pub data EntryIndexes { waiting: store.Index<Moment>, at_stake: store.Index<(Int, Int)> }

pub EntryIndexes is store.Indexes<(Int, Int, Int), Entry> {
  fn add_keys(edit self, _key: (Int, Int, Int), saved: Entry) {
    if saved.waiting is some(change) { @waiting.add(change.at) }
    for step in saved.history {
      :ruled(ruling) = step.outcome else continue
      for overturn in ruling.at_stake { @at_stake.add((overturn.party, overturn.session)) }
    }
  }
}

pub type State {
  // By user id. Show these to others, and not email addresses.
  pub names: store.Table<Text, UserName> = store.Table(),

  // Parties are numbered from 1. An id from `tx.new_id()` would tell a player how many rows had
  // been saved before it, secret ones included.
  pub parties: store.Table<Int, Party> = store.Table(),

  // The rest are private. access.stet gives out what each person may see of them.
  seats: store.Table<Text, Int> = store.Table(),               // each player's party, by user id
  sessions: store.Table<(Int, Int), Session> = store.Table(),  // by party and number

  // By party and number. A session has no row here until it first closes.
  closings: store.Table<(Int, Int), Closing> = store.Table(),

  // By party, session and number.
  entries: store.Table<(Int, Int, Int), Entry, store.InMemory, EntryIndexes> = store.Table(),
}

pub State is store.Tables

pub const database = saved_state.Database<State>.new()

// Users sign in with an email address that they've shown is theirs. Their session is in a cookie.
pub const store_options: saved_state.Options = saved_state.Options {
  members: members.Options {
    token_transport: :cookie,
    names: :confirmed_emails,
    // So that an organizer who leaves can be removed by another.
    top_role: Role.organizer.rank(),
  },
}

// ## Reading rows, for this module alone

// In the order of their numbers.
fn State.sessions_of(self, party: Int) -> List<(SessionId, Session)> {
  claim every item in result { @sessions.row((party, item.0.number)) == item.1 }
  claim every number: Int {
    if @sessions.row((party, number)) is some(session) {
      result.has((SessionId { party, number }, session))
    }
  }

  claim result == @sessions_played(party)

  rows = @sessions.all().under(party).to_list()
  proof row_lemmas.same_picks(rows, @sessions.entries(), row => session_of(row, party))
  rows.map(((key, session)) => (SessionId { party, number: key.1 }, session))
}

fn State.closing_of(self, id: SessionId) -> Closing { @closings.get(id.key()) else Closing {} }

fn State.is_closed(self, id: SessionId) -> Bool {
  // The rules and the code both call this, so only this claim would notice a mistake in it.
  claim result == @has_closed(id)

  @closing_of(id).is_closed
}

fn State.entries_of(self, session: SessionId) -> List<(EntryId, Entry)> {
  claim every item in result {
    item.0.session == session and @entries.row(item.0.key()) == item.1
  }

  claim every number: Int {
    if @entries.row((session.party, session.number, number)) is some(saved) {
      result.any(item => item.0.number == number and item.1 == saved)
    }
  }

  rows = @entries.all().under(session.key()).to_list()
  rows.map(((key, saved)) => (EntryId(key), saved))
}

// One of a session's entries that wouldn't fit if the session became `session`.
fn State.fact_left_out(self, id: SessionId, session: Session) -> Fact? {
  claim (result is none) == every number: Int {
    if @entries.row((id.party, id.number, number)) is some(saved) { saved.falls_within(session) }
  }

  @entries_of(id).filter_map(((_, saved)) => saved.fact_outside(session)).first()
}

// All that counts toward the standings.
fn State.accepted_lines(self) -> List<Line> {
  claim result == @lines() and @entries.entries().size <= Size.max_items()

  rows = @entries.all().to_list()
  exposures = rows.filter_map(exposure_in)
  prove every row in rows { line_in(row, exposures) == @line_of(row.0) } by {
    line_is_as_meant(self, row, exposures)
  }

  proof row_lemmas.same_results(rows, row => line_in(row, exposures), row => @line_of(row.0))
  rows.filter_map(row => line_in(row, exposures))
}

// This takes an idle one too.
fn exposure_in(row: ((Int, Int, Int), Entry)) -> (SessionId, Exposure)? {
  (EntryId(row.0).session, try row.1.accepted?.as_exposure())
}

fn line_in(row: ((Int, Int, Int), Entry), exposures: [(SessionId, Exposure)]) -> Line? {
  (id, score) = (EntryId(row.0), try row.1.accepted?.as_score())
  tellings = knowledge.tellings(exposures, id, score)
  Line { session: id.session, score, happened_on: score.day, tellings }
}

// What would be overturned if an entry counted as `fact`, or with none, didn't count.
fn State.overturned_by(self, id: EntryId, fact: Fact?) -> List<Overturn> {
  // It names just the sessions that the change would upset, and says nothing of them that isn't so.
  claim every after: State {
    if after.counts_as(self, id, fact) {
      every other: SessionId { after.upsets(self, id, other) == canon.names(result, other) }
    }
  }

  claim every after: State {
    if after.counts_as(self, id, fact) {
      every it in result {
        @sessions.row((it.party, it.session)) is some(played)
          and if it.is_secret {
            it.is_true_of(@scores(), after.scores(), played)
          } else {
            it.is_true_of(@known_scores(), after.known_scores(), played)
          }
      }
    }
  }

  // It leaves out no day on which one of their places would have another holder.
  claim every after: State {
    if after.counts_as(self, id, fact) {
      every spot: Spot {
        if after.hands_over(self, id.session, spot) {
          canon.lists(result, spot, after.holder_of(spot))
        }
      }
    }
  }

  claim every it in result { @recorded(it.session_id()) is not none }
  claim if @recorded(id.session) is not none {
    max(@scores().size, @known_scores().size) <= Size.max_items()
  }

  if not @sessions.has(id.session.key()) { return [] }
  canon.overturned(@board(), @board_if(id, fact), @protected_from(id.session))
}

fn State.board_if(self, id: EntryId, fact: Fact?) -> Board {
  claim every after: State {
    if after.counts_as(self, id, fact) { after.has_board(result) }
  }

  var supposed = copy self

  // allow(lost-edit): it's a dry run.
  supposed.entries.put(id.key(), Entry { accepted: fact })
  prove every after: State {
    if after.counts_as(self, id, fact) { supposed.scores_match(after) }
  } by {
    same_counts_give_same_scores(supposed, after)
  }

  supposed.board()
}

fn State.board(self) -> Board {
  claim @has_board(result)

  lines = @accepted_lines()
  proof lines_give_the_board(self)
  Board { truth: lines.map(line => line.score), known: lines.filter_map(line => line.as_known()) }
}

fn State.protected_from(self, own_id: SessionId) -> List<(SessionId, Session)> {
  // The rules and the code both call this, so only these claims would notice a mistake in it.
  claim every item in result {
    @recorded(item.0) == item.1 and not @is_open_to(item.0, own_id)
  }

  claim every id: SessionId {
    if @recorded(id) is some(session) and not @is_open_to(id, own_id) { result.has((id, session)) }
  }

  all = @sessions.all()
    .to_list()
    .map((((party, number), session)) => (SessionId { party, number }, session))
  prove every item in all { @recorded(item.0) == item.1 }
  prove every id: SessionId {
    if @recorded(id) is some(session) { all.has((id, session)) }
  }

  own = @sessions.get(own_id.key()) else return all
  if @is_closed(own_id) { all } else { canon.protected_from_open(all, own_id, own) }
}
