// The first screen.
import ./layout { Shell }

view HomeScreen() at "/" in Shell {
  <main class="flow"><a href="/friends">"Friends"</a></main>
}
