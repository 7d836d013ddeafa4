// What a visitor sees, and the short guide that the board repeats.
import icons { Icon }
import ./sign_in { SignInForm }

pub view Welcome() {
  <main class="welcome">
    <div class="stack pitch">
      <p class="name"><Icon name={icons.lightbulb}/>"Feature Requests"</p>
      <h1>"Tell us what to build next."</h1>
      <Tips/>
    </div>
    <SignInForm/>
  </main>
}

pub view Tips() {
  <p class="tip">
    <Icon name={icons.coins}/>
    "Each customer has a few votes to spread or stack, and can move them at any time."
  </p>
  <p class="tip">
    <Icon name={icons.git_merge}/>
    "When duplicates are merged, their votes count together."
  </p>
  <p class="tip">
    <Icon name={icons.circle_check}/>
    "When an idea is finished, its votes come back to be spent again."
  </p>
}
