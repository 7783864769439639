// What a visitor sees: what the app is for, and the way in.
import icons { Icon }
import ./sign_in { SignInForm }

pub view Welcome() {
  <main class="welcome">
    <div class="stack pitch">
      <p class="row name"><Icon name={icons.pilcrow}/>"One Voice Per Round"</p>
      <h1>"Settle it among yourselves, before it costs a round."</h1>
      <ol>
        <li><b>"The writer posts a draft"</b>" as numbered paragraphs."</li>
        <li><b>"Reviewers mark each one"</b>" keep, change or cut, in private."</li>
        <li><b>"The lead settles disagreements"</b>" and sends one clean list."</li>
      </ol>
      <p class="muted">"Invited to review? Create an account with the address that was invited."</p>
    </div>
    <SignInForm/>
  </main>
}
