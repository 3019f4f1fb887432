// What's typed in a dialog is only thrown away on purpose.
import test_tabs { css, wait }
import server/scenarios
import ./main { play }
import ./rulings { harbor_is_held }

with scenarios

table Form      | path: Str       | opener: Str                 | field: Str {
  new_session   | "/sessions"     | "New session for Oars"      | "Title"
  amend_session | "/sessions/1/1" | "Amend session"             | "Recap, for your players"
  amend_entry   | "/sessions/1/1" | "Amend: Something happened" | "What happened"
  new_party     | "/parties"      | "Add a party"               | "Name"
  edit_party    | "/parties"      | "Edit Oars"                 | "Name"
}

test "every dialog with a form asks before it's dismissed, if anything has been entered"
    with test_tabs {
  play(() => {
    people = harbor_is_held()
    tried = Form.all[each(0..Form.all.size)]
    who = if tried.path == "/parties" { people.organizer } else { people.ann }
    tab = who.open_tab(tried.path)
    tab.click(tried.opener)
    tab.press("escape")
    expect tab.count(css("dialog")) == 0

    wait(1s)
    tab.click(tried.opener)
    tab.type(tried.field, "Unsaved")
    tab.press("escape")
    expect tab.is_visible("Discard what you've entered?")
    tab.click("Keep editing")
    expect tab.value(tried.field) == "Unsaved"

    wait(1s)
    tab.press("escape")
    tab.click("Discard")
    expect tab.count(css("dialog")) == 0
  })
}
