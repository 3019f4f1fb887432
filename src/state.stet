// What the server saves, and the rules that it follows. Rows are held in memory, and each change is
// synced to a log on disk before the reply is sent.
part access
part changes

import calls
import server/backend { Staff, Tx, User }
import server/members
import server/saved_state
import server/store
import ../share/calendar
import ../share/calendar { Day }
import ../share/roles
import ../share/roles { Role }
import ../share/standings { Score }
import ./canon
import ./canon { Overturn }
import ./entry { Change, Entry, EntryId, Reason, Ruling }
import ./knowledge
import ./knowledge { Line }
import ./session { Session, SessionId }

// A form shows the message that follows each `where`.
pub type UserName = Text
  where not it.is_blank() and it.char_count() <= 100, "Enter a name of up to 100 characters."

pub type PartyName = Text
  where not it.is_blank() and it.char_count() <= 40, "Enter a name of up to 40 characters."

pub data Party { name: PartyName, game_master_id: Text }

// These find the entries that are waiting, and those whose rulings name a session.
pub data EntryIndexes { waiting: store.Index<Moment>, at_stake: store.Index<(Int, Int)> }

pub EntryIndexes is store.Indexes<(Int, Int, Int), Entry> {
  fn add_keys(edit self, _key: (Int, Int, Int), saved: Entry) {
    if saved.waiting is some(change) { @waiting.add(change.at) }
    for step in saved.history {
      :ruled(ruling) = step.outcome else continue
      for overturn in ruling.at_stake { @at_stake.add((overturn.party, overturn.session)) }
    }
  }
}

pub type State {
  // By user id. Show these to others, and not email addresses.
  pub names: store.Table<Text, UserName> = store.Table(),

  // Parties are numbered from 1. An id from `tx.new_id()` would tell a player how many rows had
  // been saved before it, secret ones included.
  pub parties: store.Table<Int, Party> = store.Table(),

  // The rest are private. access.stet gives out what each person may see of them.
  seats: store.Table<Text, Int> = store.Table(),               // each player's party, by user id
  sessions: store.Table<(Int, Int), Session> = store.Table(),  // by party and number

  // By party, session and number.
  entries: store.Table<(Int, Int, Int), Entry, store.InMemory, EntryIndexes> = store.Table(),
}

pub State is store.Tables

pub const database = saved_state.Database<State>.new()

// Users sign in with an email address that they've shown is theirs. Their session is in a cookie.
pub const store_options: saved_state.Options = saved_state.Options {
  members: members.Options {
    token_transport: :cookie,
    names: :confirmed_emails,
    // So that an organizer who leaves can be removed by another.
    top_role: Role.organizer.rank(),
  },
}

pub State is saved_state.Stored {
  keeps_members = true
  keeps_jobs = true
  staff_role = Role.game_master.rank()  // The lowest rank for an export that takes `Staff`.

  // This runs after every change, whichever mutation, job or sign-up made it. If a rule is broken,
  // nothing is saved. state.tests breaks each of them on purpose.
  fn rules(before: State, after: State, edit tx: saved_state.Tx) {
    // A new table won't compile until it's listed here. Give it a rule, or write `name: _`.
    State { names, parties, seats, sessions, entries } = after
    is_organizer = roles.is_at_least(tx.role, :organizer)

    only_own_name = names.all_changes(before.names, (member_id, _, _) => member_id == tx.user_id)
    tx.guard_rule(
      "only game masters can set someone else's name",
      only_own_name or tx.role >= Role.game_master.rank(),
    )

    parties_are_kept =
      parties.all_changes(before.parties, (_, _, party) => { is_organizer and party is not none })
    tx.guard_rule("only the organizer sets up parties, and none is removed", parties_are_kept)

    own_seats = seats.all_old_rows(
      before.seats,
      party => after.may_seat(tx.user_id, tx.role, party),
    )
      and seats.all_new_values(
        before.seats,
        party => party,
        party => after.may_seat(tx.user_id, tx.role, party),
      )
    tx.guard_rule("only the organizer or a party's game master changes its seats", own_seats)

    own_sessions = sessions.all_changes(
      before.sessions,
      ((party, _), _, _) => after.may_amend(tx.user_id, tx.role, party),
    )
    tx.guard_rule("only a party's game master changes its sessions", own_sessions)

    own_entries = entries.all_changes(before.entries, ((party, _, _), old_entry, new_entry) => {
      is_ruling = new_entry?.new_outcome(old_entry else Entry {}) is some(:ruled(_))
      if is_ruling { is_organizer } else { after.may_amend(tx.user_id, tx.role, party) }
    })

    tx.guard_rule(
      "only a party's game master changes its entries, and only the organizer rules",
      own_entries,
    )

    // This compares the two boards as they really are, so it also catches several entries that only
    // overturn a session together.
    canon_is_kept = entries.all_changes(before.entries, (key, old_entry, new_entry) => {
      new_entry?.new_outcome(old_entry else Entry {}) is not some(:recorded)
        or after.keeps_canon(before, EntryId(key).session)
    })

    tx.guard_rule("nothing that's been played is overturned without a ruling", canon_is_kept)

    history_is_kept = entries.all_changes(before.entries, (_, old_entry, new_entry) => {
      new_entry is some(changed) and changed.follows(old_entry else Entry {})
    })

    tx.guard_rule("an entry's history records each change, and is never rewritten", history_is_kept)
  }

  // These are also tested on the rows that a release starts with.
  fn invariants(before: State, after: State, edit checks: saved_state.Checks) {
    entries_fit = after.entries.all_changes(before.entries, ((party, number, _), _, changed) => {
      saved = changed else return true
      after.sessions.get((party, number)) is some(session) and saved.day_outside(session) is none
    })

    sessions_fit = after.sessions.all_changes(before.sessions, ((party, number), _, changed) => {
      id = SessionId { party, number }
      session = changed else return after.entries_of(id).is_empty()
      after.day_left_out(id, session) is none
    })

    checks.guard_rule(
      "every entry falls on one of its session's days",
      entries_fit and sessions_fit,
    )
  }
}

pub fn State.is_run_by(self, party: Int, user_id: Str) -> Bool {
  // The rules and the code both call this, so only this claim would notice a mistake in it.
  claim result == (@parties.row(party) is some(row) and row.game_master_id == user_id)

  @parties.get(party)?.game_master_id == user_id
}

// In the order of their numbers.
fn State.sessions_of(self, party: Int) -> List<(SessionId, Session)> {
  @sessions.all().under(party).map(row => (SessionId { party, number: row.key().1 }, row.value()))
}

fn State.entries_of(self, session: SessionId) -> List<(EntryId, Entry)> {
  @entries.all().under(session.key()).map(row => (EntryId(row.key()), row.value()))
}

// The day of one of a session's entries that wouldn't fit if the session became `session`.
fn State.day_left_out(self, id: SessionId, session: Session) -> Day? {
  @entries_of(id).filter_map(((_, saved)) => saved.day_outside(session)).first()
}

// All that counts toward the standings.
fn State.accepted_lines(self) -> List<Line> {
  @entries.all().to_list().filter_map(((key, saved)) => saved.accepted.map(score => Line {
    session: EntryId(key).session,
    score,
  }))
}

// What would be overturned if an entry counted as `score`, or with none, didn't count.
fn State.overturned_by(self, id: EntryId, score: Score?) -> List<Overturn> {
  own = @sessions.get(id.session.key()) else return []
  var changed = @entries.all().before(id.key()).values().filter_map(saved => saved.accepted)
  if score is some(scored) { changed.push(scored) }
  changed += @entries.all().after(id.key()).values().filter_map(saved => saved.accepted)
  canon.overturned(@accepted_scores(), changed, @protected_from(id.session, own))
}

fn State.keeps_canon(self, before: State, id: SessionId) -> Bool {
  own = @sessions.get(id.key()) else return false
  canon.overturned(before.accepted_scores(), @accepted_scores(), before.protected_from(id, own))
    .is_empty()
}

fn State.accepted_scores(self) -> List<Score> {
  @entries.all().values().filter_map(saved => saved.accepted)
}

fn State.protected_from(self, own_id: SessionId, own: Session) -> List<(SessionId, Session)> {
  all = @sessions.all()
    .to_list()
    .map((((party, number), session)) => (SessionId { party, number }, session))
  all.filter(((id, session)) => canon.is_protected(id, session, own_id, own))
}
