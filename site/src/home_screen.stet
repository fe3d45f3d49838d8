// The first screen.
import ./layout { Shell }

view HomeScreen() at "/" in Shell {
  <h1>"Find a calm partner for a double-length bay"</h1>
  <p><a href="/car">"Register your car"</a></p>
}
