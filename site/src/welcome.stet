// What a visitor sees: how the app works, beside the form to sign in.
import ./layout { Ball }
import ./sign_in { SignInForm }

pub view Welcome() {
  <main class="welcome">
    <section class="court">
      <p class="wordmark"><Ball/>"An Even Game"</p>
      <h1>"Find the players who give you a real game."</h1>
      <ol>
        <li>
          <strong>"Have a hit"</strong>"Invite anyone at the club. Nobody rates their own level."
        </li>
        <li>
          <strong>"Say how it felt"</strong>
          "Stronger, weaker or about even? It counts if you both agree."
        </li>
        <li>
          <strong>"Meet your band"</strong>"Even games link you to partners you haven't tried yet."
        </li>
      </ol>
    </section>
    <SignInForm/>
  </main>
}
