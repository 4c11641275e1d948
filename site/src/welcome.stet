// What people see before they're let in.
import icons { Icon }
import ./sign_in { SignInForm }

pub view Welcome() {
  <main class="welcome">
    <div class="stack">
      <Icon class="emblem" name={icons.heart_handshake}/>
      <p class="title">"Thanks Across Teams"</p>
      <p class="pitch muted">
        "Thank a colleague for something they did, and see how far each person's help reaches."
      </p>
      <svg class="wide-only" viewBox="0 0 400 110" aria-hidden="true">
        <path class="coral" stroke-width="26" d="M0 15 C200 15 200 62 400 62"/>
        <path class="teal" stroke-width="18" d="M0 55 C200 55 200 99 400 99"/>
        <path class="amber" stroke-width="30" d="M0 93 C200 93 200 17 400 17"/>
      </svg>
    </div>
    <SignInForm/>
  </main>
}

pub view WaitingForTeam(reason: Str) {
  <main class="flow narrow waiting">
    <Icon class="emblem" name={icons.door_open}/>
    <h1>"You're nearly in"</h1>
    <p class="pitch muted">"{reason} This page will open the wall as soon as they have."</p>
  </main>
}
