// What a visitor sees.
import icons { Icon }
import ./sign_in { SignInForm }

pub view Welcome() {
  <main class="welcome">
    <div class="stack">
      <span class="sign"><Icon name={icons.hand}/></span>
      <h1>"Stop and Ask"</h1>
      <p>"A task board for projects that have only so many hours."</p>
      <ol>
        <li>"The lead gives each task a ceiling, and keeps the rest in reserve."</li>
        <li>"At the ceiling, the worker stops and says what's left to do."</li>
        <li>"Overruns are paid from the reserve, and early finishes refill it."</li>
      </ol>
    </div>
    <SignInForm/>
  </main>
}
