// A session's entries, as game masters see them.
import calls
import widgets/dialog
import ../../src/entries { ListedEntry }
import ../../src/session { Session }
import ../../src/sessions { ListedSession }
import ./entry_forms { AmendEntryDialog, NewEntryForm }
import ./score_views { ScoreText }

pub view Ledger(listed: ListedSession, may_amend: Bool) {
  live found = Server.entries.of_session(listed.id)

  if @found is some(rows) {
    if rows.is_empty() {
      <p class="empty">"Nothing has been scored in this session."</p>
    }
    <ul class="list entries" tabindex="-1">
      for entry in rows {
        <EntryRow entry={entry} session={listed.session} may_amend={may_amend}/>
      }
    </ul>
  }
  if may_amend { <NewEntryForm listed={listed}/> }
}

view EntryRow(entry: ListedEntry, session: Session, may_amend: Bool) {
  live decision = calls.deciding_on(entry)
  live note = entry.score.note
  var is_amending = false

  fn strike() {
    detail = "It will stop counting, and stay in the session's history."
    if await dialog.confirm("Strike “{@note}”?", detail, accept: "Strike", is_destructive: true) {
      await Server.entries.strike(@decision.seen)
    }
  }

  <li class.uncounted={entry.status is not :accepted} tabindex="-1">
    <ScoreText score={entry.score}>
      if entry.status is :struck { <span class="badge">"Struck"</span> }
    </ScoreText>
    if may_amend {
      verb = if entry.status is :accepted { "Amend" } else { "Enter again" }
      <button class="ghost small" aria-label="{verb}: {@note}" on.click={@is_amending = true}>
        {verb}
      </button>
      if entry.status is :accepted {
        <button class="ghost small" aria-label="Strike: {@note}" on.click={await strike()}>
          "Strike"
        </button>
      }
    }
    if @is_amending {
      <AmendEntryDialog entry={entry} session={session} on.close={@is_amending = false}/>
    }
  </li>
}
