// The first screen, which everyone reads.
import ./layout { Shell }

view WallScreen() at "/" in Shell { <main class="flow"><h1>"The wall"</h1></main> }
