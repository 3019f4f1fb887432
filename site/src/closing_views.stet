// Whether sessions are open or closed, as game masters see it.
import calls
import widgets/dialog
import widgets/relative_time { RelativeTime }
import ../../src/closings
import ../../src/sessions { ListedSession }

pub view ClosingStatus(listed: ListedSession, is_organizer: Bool) {
  live found = Server.closings.of_session(listed.id)
  live decision = calls.deciding_on(listed)

  fn reopen() {
    detail = "Until it closes again, its game master can change its days and places, and who held them, with no ruling."
    if await dialog.confirm("Reopen “{listed.session.title}”?", detail, accept: "Reopen") {
      await Server.closings.set_closed(@decision.seen, false)
    }
  }

  if @found is some(status) {
    <div class="row closing">
      <span class="badge" class.success={not status.is_closed}>
        if status.is_closed { "Closed" } else { "Open" }
      </span>
      <small class="muted">
        if status.is_closed {
          "Its days and ticked places stay, unless the organizer reopens it."
        } else {
          "Its game master can rewrite it until it closes."
        }
        if status.reopened is some(reopened) {
          " Last reopened by {reopened.organizer}, "
          <RelativeTime at={reopened.at} is_past={true}/>
          "."
        }
      </small>
      if is_organizer and status.is_closed {
        <button class="small" on.click={await reopen()}>"Reopen session"</button>
      } else if is_organizer {
        <button class="small" on.click={await Server.closings.set_closed(@decision.seen, true)}>
          "Close session"
        </button>
      }
    </div>
  }
}

// For the form that records a party's next session.
pub view ClosingWarning(party: Int) {
  live found = Server.closings.still_open(party)

  if @found is some(open) and not open.is_empty() {
    names = open.map(it => "session {it.id.number}, “{it.session.title}”")
    <p class="alert will-close">
      "Saving this closes {names.join(" and ")}. Only the organizer can reopen a session."
    </p>
  }
}
