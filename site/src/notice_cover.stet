// Stet's notices quote unsaved typing, which may be a secret. While "Show as" names a party, this
// draws other words in their place.
import notices { Notice, Notices }
import ./navigation { is_shown_as_party }

pub view NoticeCover() {
  if not is_shown_as_party() { return }

  <div class="notice-cover">
    for is_status in [false, true] {
      <Notices status={is_status} fields_shown_elsewhere={true}>
        // If this draws nothing for a notice, Stet shows it as usual.
        view show(notice) {
          if has_quotation(notice) {
            <p>"A notice is hidden while this screen faces the players."</p>
            <notices.Buttons notice={notice}/>
          }
        }
      </Notices>
    }
  </div>
}

// An unanswered question, such as whether to strike a secret, is quoted only in the notice's text.
fn has_quotation(notice: Notice) -> Bool {
  not notice.quote.is_empty() or notice.text.contains("“")
}
