// The board.
import ../../src/story
import ./layout { Shell }

view BoardScreen() at "/" in Shell {
  live known = await Server.story.so_far()

  <main class="flow narrow"><h1>{@known.party else "The Saltmarch"}</h1></main>
}
