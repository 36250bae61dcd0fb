// The first screen.
import ./layout { Shell }

view LearnScreen() at "/" in Shell {
  <h1>"Learn"</h1>
  <p class="empty">"No course has been published yet."</p>
}
