// The page. Each screen is a view with an address, in one of the files that's imported here.
import calls { CallError }
import icons { Icon }
import site
import ./layout { Layout }
import ./account_screen
import ./course_screen
import ./draft_screen
import ./editions_screen
import ./learn_screen
import ./learners_screen
import ./people_screen
import ./preview_screen
import ./reset_screens
import ./sign_in { SignInForm }
import ./teach_screen

// A half-written lesson is kept on the device, which may be shared.
const config = site.Config { erase_unsent_at_sign_out: true }

// This takes a screen's place if there's no such address, or if a query that the screen awaits is
// refused.
view ErrorPage(error: CallError) at else in Layout {
  // If a session has just ended, the layout is already offering a sign-in.
  if error.kind is :signed_out and not Server.session_ended {
    <Welcome/>
  } else {
    <main class="flow narrow">
      <h1>{error.message}</h1>
      <a href="/">"Go to your courses"</a>
    </main>
  }
}

view Welcome() {
  <main class="welcome">
    <div class="stack">
      <p class="wordmark"><Icon name={icons.route}/>"Carryover"</p>
      <h1>"The course can change. What you've learned still counts."</h1>
      <p class="muted">
        "Check off lessons as you go. When the author splits, merges or rewrites them, your progress moves to the new edition by the skills that you've covered."
      </p>
    </div>
    <SignInForm/>
  </main>
}
