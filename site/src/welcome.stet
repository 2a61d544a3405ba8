// What a visitor sees, whichever address they've opened.
import icons { Icon }
import ./sign_in { SignInForm }

pub view Welcome() {
  <main class="welcome">
    <div class="stack">
      <Icon name={icons.library_big} class="mark"/>
      <h1>"Regulars who read like you"</h1>
      <p class="lead">
        "Somebody in this shop has your taste, and has already found your next book."
      </p>
      <ol>
        <li>"Rate a few books that you've read. Keep any rating private."</li>
        <li>"Meet the regulars who felt the same way about them."</li>
        <li>"See what they loved, and why you might too."</li>
      </ol>
    </div>
    <SignInForm/>
  </main>
}
