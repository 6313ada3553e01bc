// What a visitor sees: what the app is for, beside the form to sign in.
import icons { Icon }
import ./sign_in { SignInForm }

pub view Welcome() {
  <main class="welcome">
    <div class="stack">
      <Icon name={icons.ear} class="emblem"/>
      <h1>"Who Asked the Question"</h1>
      <p>"It's hard to complain about a ration to the person who brought it."</p>
      <p class="muted">
        "This log compares what flood-hit families tell the people handing out aid with what they tell independent listeners in the same village. No names are taken."
      </p>
    </div>
    <SignInForm/>
  </main>
}
