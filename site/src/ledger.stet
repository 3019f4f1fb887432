// A session's entries, as game masters see them.
import calls
import widgets/dialog
import ../../src/entries { ListedEntry, Status }
import ../../src/exposures { EntryExposure }
import ../../src/petitions { Petition }
import ../../src/rulings
import ../../src/session { Session }
import ../../src/sessions { ListedSession }
import ./entry_forms { AmendEntryDialog, NewEntryForm }
import ./exposure_views { ExposedBadge, ExposureNote }
import ./petition_views { FactText, Stakes }
import ./score_views { ScoreText }

pub view Ledger(listed: ListedSession, may_amend: Bool) {
  live found = Server.entries.of_session(listed.id)
  live exposed = Server.exposures.of_entries(listed.id)

  // A row waits for its exposures, so that it can't be amended without their warning.
  if @found is some(rows) and @exposed is some(exposures) {
    if rows.is_empty() {
      <p class="empty">"Nothing has been scored in this session."</p>
    }
    <ul class="list entries" tabindex="-1">
      for entry in rows {
        <EntryRow
          entry={entry}
          exposures={exposures.filter(it => it.entry == entry.id)}
          session={listed.session}
          may_amend={may_amend}
        />
      }
    </ul>
  }
  if may_amend { <NewEntryForm listed={listed}/> }
}

view EntryRow(entry: ListedEntry, exposures: [EntryExposure], session: Session, may_amend: Bool) {
  live decision = calls.deciding_on(entry)
  var is_amending = false

  <li class.uncounted={badge_for(entry.status) is not none} tabindex="-1">
    <ScoreText score={entry.score}>
      if badge_for(entry.status) is some(badge) { <span class="badge">{badge}</span> }
      if exposures.any(it => it.why_idle is none) { <ExposedBadge/> }
    </ScoreText>
    <RowActions
      status={entry.status}
      petition={entry.petition}
      note={entry.score.note}
      may_amend={may_amend}
      on.amend={@is_amending = true}
      on.strike={await Server.entries.strike(@decision.seen)}
    >
      for i, it in exposures key i {
        <ExposureNote exposed={it.exposed} why_idle={it.why_idle}/>
      }
    </RowActions>
    if @is_amending {
      <AmendEntryDialog
        entry={entry}
        exposures={exposures.map(it => it.exposed)}
        session={session}
        on.close={@is_amending = false}
      />
    }
  </li>
}

// An entry's or an exposure's buttons, or else its waiting change. `children` go between the two.
pub view RowActions(
  status: Status,
  petition: Petition?,
  note: Str,
  may_amend: Bool,
  on.amend,
  on.strike,
  children: view(),
) {
  fn strike() {
    detail = "It will stay in the session's history, and stop counting. If that would overturn something already played, it waits for a ruling."
    if await dialog.confirm("Strike “{note}”?", detail, accept: "Strike", is_destructive: true) {
      await on.strike()
    }
  }

  if petition is none and may_amend {
    <div class="row actions">
      verb = if status is :accepted { "Amend" } else { "Enter again" }
      <button class="ghost small" aria-label="{verb}: {note}" on.click={on.amend()}>{verb}</button>
      if status is :accepted {
        <button class="ghost small" aria-label="Strike: {note}" on.click={await strike()}>
          "Strike"
        </button>
      }
    </div>
  }
  children()
  if petition is some(waiting) {
    <WaitingChange petition={waiting} note={note} may_withdraw={may_amend}/>
  }
}

pub table badge_for(status: Status) -> Str? {
  :accepted or :waiting => none
  :rejected             => "Rejected"
  :withdrawn            => "Withdrawn"
  :struck               => "Struck"
}

view WaitingChange(petition: Petition, note: Str, may_withdraw: Bool) {
  live decision = calls.deciding_on(petition)

  <div class="stakes">
    <header class="row">
      <strong>
        match (petition.was, petition.fact) {
          (none, _) => "This doesn't count yet. It's waiting for a ruling."
          (_, some(_)) => "This amendment is waiting for a ruling."
          (_, none) => "Striking this is waiting for a ruling."
        }
      </strong>
      if may_withdraw {
        <button
          class="small end"
          aria-label="Withdraw: {note}"
          on.click={await Server.rulings.withdraw(@decision.seen)}
        >
          "Withdraw"
        </button>
      }
    </header>
    if petition.was is not none and petition.fact is some(fact) {
      <FactText fact={fact}/>
    }
    <Stakes affected={petition.affected}/>
  </div>
}
