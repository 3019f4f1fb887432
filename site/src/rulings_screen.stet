// The changes that wait for the organizer, and the rulings that have been made.
import calls
import widgets/relative_time { RelativeTime }
import widgets/toasts
import ../../src/account
import ../../src/entry { Reason }
import ../../src/history
import ../../src/rulings { ListedPetition, Tally }
import ../../src/session { SessionId }
import ./exposure_views { SubjectText }
import ./history_views { RecordList }
import ./layout { Field, Shell }
import ./petition_views { ChangeText, SessionLink, Stakes, change_name, words_of }

view RulingsScreen() at "/rulings" in Shell {
  live me = await Server.account.me()
  live waiting = await Server.rulings.waiting()
  live past = await Server.history.rulings()

  <title>"Rulings"</title>
  <main class="flow reading">
    <header>
      <hgroup>
        <h1>"Rulings"</h1>
        <p>"A change that would overturn something already played waits here for the organizer."</p>
      </hgroup>
    </header>
    if @waiting.is_empty() {
      <p class="empty">"Nothing is waiting. The story holds together."</p>
    }
    for group in by_session(@waiting) {
      <SessionGroup group={group} may_rule={@me.is_organizer}/>
    }
    if not @past.is_empty() {
      <section><h2>"Past rulings"</h2><RecordList records={@past} names_session={true}/></section>
    }
  </main>
}

// The waiting changes that were made in one session.
data Group { key id: SessionId, party: Text, title: Text, changes: List<ListedPetition> = [] }

// The changes come oldest first, so each group takes its place from its oldest.
fn by_session(waiting: [ListedPetition]) -> List<Group> {
  var groups = Map<SessionId, Group>()
  for listed in waiting {
    id = listed.petition.id.session
    edit group = groups.get_or_insert(id, Group { id, party: listed.party, title: listed.session })
    group.changes.push(listed)
  }

  groups.values()
}

view SessionGroup(group: Group, may_rule: Bool) {
  <section class="stack petitions">
    <h2><SessionLink id={group.id} party={group.party} title={group.title}/></h2>
    for listed in group.changes key listed.petition.id {
      <PetitionCard listed={listed} may_rule={may_rule}/>
    }
    if may_rule and group.changes.size >= 2 { <ApproveAll group={group}/> }
  </section>
}

view ApproveAll(group: Group) {
  live showing = group.changes.map(it => it.petition)

  // A card that has gone stays in this, and the server passes over it. So a press is stopped by a
  // new or altered card, but not by a withdrawal or a ruling.
  var shown = Map.of(@showing, it => (it.id, it))
  live decision = calls.deciding_on(@shown.values())

  task remember_cards {
    restart on @showing

    for petition in @showing { @shown[petition.id] = petition }
  }

  <form
    class="approve-all"
    aria-label="Approve all from {group.party}, session {group.id.number}"
    data-never-store=""
    on.submit={}
  >
    <ReasonField label="Reason for all of these (optional)"/>
    <footer>
      <button
        type="button"
        class="primary"
        on.click={
          announce(await Server.rulings.approve_all(group.id, @decision.seen, form))
          form.reset()
        }
      >
        "Approve all {group.changes.size}"
      </button>
    </footer>
  </form>
}

fn announce(tally: Tally) {
  toasts.show("Approved {tally.approved.with_noun("change", "changes")}.", kind: :success)
  if tally.left_waiting == 0 { return }
  still_wait = tally.left_waiting.with_noun("change still waits", "changes still wait")
  toasts.show(
    "{still_wait}, since the consequences are no longer those that you were shown. Please look again.",
    kind: :warning,
    duration: 20s,
  )
}

// A ruling can't be taken back, and keys in a field can send its form. So the form around this does
// nothing when it's sent, and has no submit button. Each ruling is a button's `on.click`.
view ReasonField(label: Str) {
  <Field label={label} name="reason" autocomplete="off"/>
}

view PetitionCard(listed: ListedPetition, may_rule: Bool) {
  live petition = listed.petition
  live decision = calls.deciding_on(@petition)
  live note = (@petition.fact else @petition.was).map(words_of) else ""

  fn rule(is_approved: Bool, reason: Reason) {
    await Server.rulings.rule(@decision.seen, is_approved, reason)
    toasts.show("Your ruling has been recorded.", kind: :success)
  }

  <div class="card stack petition">
    <header>
      <h3>
        "{change_name(@petition.subject is not none, @petition.was is not none, @petition.fact is not none)} from {listed.author}"
      </h3>
      <small class="muted"><RelativeTime at={listed.at} is_past={true}/></small>
    </header>
    <ChangeText was={@petition.was} fact={@petition.fact}/>
    if @petition.subject is some(subject) { <SubjectText subject={subject} says_if_idle={true}/> }
    <div class="stakes"><Stakes affected={@petition.affected}/></div>
    if may_rule {
      <form data-never-store="" on.submit={}>
        <ReasonField label="Reason, for the game masters (optional)"/>
        <footer>
          <button type="button" aria-label="Reject: {@note}" on.click={await rule(false, form)}>
            "Reject"
          </button>
          <button
            type="button"
            class="primary"
            aria-label="Approve: {@note}"
            on.click={await rule(true, form)}
          >
            "Approve"
          </button>
        </footer>
      </form>
    }
  </div>
}
