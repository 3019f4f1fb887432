// The links between the main screens.
import icons { Icon }
import router
import ../../src/rulings

pub view Navigation(is_game_master: Bool) {
  // "Show as" doesn't cover a game master's other screens, so there's no link to them meanwhile.
  live faces_players = is_game_master and is_shown_as_party()

  <nav>
    <a href={keeping_viewpoint("/")} aria-current={current("")}>
      <Icon name={icons.crown}/>"Board"
    </a>
    <a href={keeping_viewpoint("/places")} aria-current={current("places")}>
      <Icon name={icons.map}/>"Places"
    </a>
    <a href={keeping_viewpoint("/chronicle")} aria-current={current("chronicle")}>
      <Icon name={icons.scroll_text}/>"Chronicle"
    </a>
    if not @faces_players {
      <a href="/sessions" aria-current={current("sessions")}>
        <Icon name={icons.book_open}/>"Sessions"
      </a>
    }
    if is_game_master and not @faces_players {
      <RulingsLink/>
      <a href="/parties" aria-current={current("parties")}><Icon name={icons.users}/>"Parties"</a>
    }
  </nav>
}

pub fn is_shown_as_party() -> Bool { router.query("party") is not none }

// A game master who has turned the screen toward their players mustn't show them a secret by moving
// on to the map, so these links keep the chosen party and day.
pub fn keeping_viewpoint(path: Href) -> Href { router.with_current_query(path) }

view RulingsLink() {
  live waiting = Server.rulings.count()

  <a href="/rulings" aria-current={current("rulings")}>
    <Icon name={icons.scale}/>"Rulings"
    if @waiting is some(count) and count > 0 { <span class="badge">"{count}"</span> }
  </a>
}

// The `aria-current` of the link to the screens whose path begins with `segment`.
fn current(segment: Str) -> Str? {
  if (router.segments().first() else "") == segment { "page" } else { none }
}
