// A session's exposures, as game masters see them.
import calls
import ../../src/exposures { ListedExposure }
import ../../src/session { Session }
import ../../src/sessions { ListedSession }
import ./exposure_forms { AmendExposureDialog, NewExposureDialog }
import ./exposure_views { AccountText, SubjectText }
import ./ledger { RowActions, badge_for }

pub view ExposureLedger(listed: ListedSession, may_amend: Bool) {
  live found = Server.exposures.of_session(listed.id)
  var is_adding = false

  rows = @found else return

  if rows.is_empty() and not may_amend { return }

  <section class="exposures">
    <header>
      <h2>"Secrets that came to light"</h2>
      if may_amend {
        <button on.click={@is_adding = true}>"Expose a secret"</button>
      }
    </header>
    if rows.is_empty() {
      <p class="muted">"No secret has come out in this session."</p>
    }
    <ul class="list entries" tabindex="-1">
      for row in rows {
        <ExposureRow row={row} session={listed.session} may_amend={may_amend}/>
      }
    </ul>
    if @is_adding {
      <NewExposureDialog listed={listed} on.close={@is_adding = false}/>
    }
  </section>
}

view ExposureRow(row: ListedExposure, session: Session, may_amend: Bool) {
  live decision = calls.deciding_on(row)
  var is_amending = false

  <li class.uncounted={badge_for(row.status) is not none} tabindex="-1">
    <AccountText day={row.details.day} account={row.details.account}>
      if badge_for(row.status) is some(badge) { <span class="badge">{badge}</span> }
    </AccountText>
    <RowActions
      status={row.status}
      petition={row.petition}
      note={row.details.account}
      may_amend={may_amend}
      on.amend={@is_amending = true}
      on.strike={await Server.exposures.strike(@decision.seen)}
    >
      <SubjectText subject={row.subject} says_if_idle={badge_for(row.status) is none}/>
    </RowActions>
    if @is_amending {
      <AmendExposureDialog row={row} session={session} on.close={@is_amending = false}/>
    }
  </li>
}
