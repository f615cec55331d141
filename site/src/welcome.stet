// What a visitor sees: what the app is for, and the form to sign in or join.
import ./sign_in { SignInForm }

pub view Welcome() {
  <main class="welcome">
    <div class="stack">
      <h1>"Meters Down the Block"</h1>
      <p class="lead">"Was it a cold month for everybody, or has something changed at home?"</p>
      <ol>
        <li>"Read your electric meter whenever you remember."</li>
        <li>"Your readings are lined up into calendar months."</li>
        <li>"See your line against the middle of homes like yours."</li>
      </ol>
      <p class="muted">"Only your household can see your readings."</p>
      <Street/>
    </div>
    <SignInForm/>
  </main>
}

pub view Street() {
  <svg class="street" viewBox="0 0 420 112" aria-hidden="true">
    for i, height in [52, 70, 46, 78, 58] key i {
      <g transform="translate({10 + i * 82} {110 - height})" class.yours={i == 1}>
        <path class="house" d="M0 0 36 -28 72 0 v{height} h-72z"/>
        <rect class="window" x="12" y="6" width="16" height="14" rx="2"/>
        <rect class="window" x="44" y="6" width="16" height="14" rx="2"/>
        <rect class="door" x="12" y={height - 21} width="16" height="21"/>
        <circle class="dial" cx="52" cy={height - 13} r="7"/>
        <path class="needle" d="M52 {height - 13} l{i * 2 - 4} -4"/>
      </g>
    }
    <path class="needle" d="M0 110 h420"/>
  </svg>
}
