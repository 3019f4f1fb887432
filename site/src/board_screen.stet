// The board.
import ./layout { Shell }

view BoardScreen() at "/" in Shell {
  <main class="flow narrow"><p class="empty">"Nothing has been played yet."</p></main>
}
