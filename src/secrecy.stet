// Proves that what a player is sent doesn't depend on anything that's hidden from them. Nothing
// calls this code. access.tests checks that players can use no other query of the campaign.
import server/backend { User }
import ./session { SessionId }
import ./sessions
import ./state { State, Viewer }
import ./story

// A refusal can give a secret away too.
type Outcome<T, E> = replied(T) | refused(E)

fn outcome<T, E>(ask: fn() -> T fails E) -> Outcome<T, E> {
  :replied(ask() catch refusal { return :refused(refusal) })
}

// Whether a player is asking, and the two campaigns differ only in what's hidden from them.
spec fn differ_in_secret(a: State, b: State, user: User) -> Bool {
  user.role < 1 and a.looks_like(b, user.id) and a.parties_exist() and b.parties_exist()
}

pub fn so_far_hides_the_rest(a: State, b: State, user: User, as_party: Int?) -> ProofOnly<Bool>
    fails nothing {
  claim result

  in_a = outcome(() => story.so_far(user, a, as_party))
  in_b = outcome(() => story.so_far(user, b, as_party))
  proof if differ_in_secret(a, b, user) and a.viewer(user) returns viewer {
    same_parts(a, b, user, viewer)
  }

  proof_only(if differ_in_secret(a, b, user) { identical(in_a, in_b) })
}

pub fn one_hides_the_rest(a: State, b: State, user: User, id: SessionId) -> ProofOnly<Bool>
    fails nothing {
  claim result

  in_a = outcome(() => sessions.one(user, a, id))
  in_b = outcome(() => sessions.one(user, b, id))
  proof if differ_in_secret(a, b, user) and a.viewpoint(user, none) is some(party) {
    state.same_sessions_are_known(a, b, party)
  }

  proof_only(if differ_in_secret(a, b, user) { identical(in_a, in_b) })
}

pub fn journals_hide_the_rest(a: State, b: State, user: User) -> ProofOnly<Bool> fails nothing {
  claim result

  in_a = outcome(() => sessions.journals(user, a))
  in_b = outcome(() => sessions.journals(user, b))
  proof if differ_in_secret(a, b, user) and a.viewpoint(user, none) is some(party) {
    state.same_sessions_are_known(a, b, party)
  }

  prove if differ_in_secret(a, b, user) and in_a is :replied(x) and in_b is :replied(y) {
    x.size == y.size and every i in 0..x.size {
      x[i].party == y[i].party and a.viewpoint(user, none) == x[i].party
    }
  }

  proof_only(if differ_in_secret(a, b, user) { identical(in_a, in_b) })
}

proof fn same_parts(a: State, b: State, user: User, viewer: Viewer) {
  require differ_in_secret(a, b, user),
    viewer.party is not none,
    viewer.party == a.viewpoint(user, none)
  claim if story.events_for(a, viewer, a.lines_seen(viewer)) returns x
      and story.events_for(b, viewer, b.lines_seen(viewer)) returns y {
    identical(x, y)
  }

  claim if story.bookmarks_for(a, viewer) returns x and story.bookmarks_for(b, viewer) returns y {
    identical(x, y)
  }

  if viewer.party is some(party) { state.same_sessions_are_known(a, b, party) }
}
