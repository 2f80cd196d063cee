// What a visitor sees in place of any screen that needs an account.
import router
import ./bedroom { Bedroom }
import ./sign_in { SignInForm }

pub view Welcome() {
  <main class="flow">
    if router.segments().first() == "invite" {
      <p class="alert primary">
        "A friend wants to play. Sign in or create an account to see who."
      </p>
    }
    <div class="welcome">
      <div class="stack">
        <h1>"“Just one more story…”"</h1>
        <p class="pitch">
          "A bedtime duel for two friends. The toddler knows which treats make them sleepy. The parent knows how much patience is left. Now haggle."
        </p>
        <Bedroom mood={:lively} points={7} minutes={22}/>
      </div>
      <div class="stack">
        <SignInForm/>
        <p class="aside">"Just looking? "<a href="/practice">"Play Teddy without an account"</a></p>
      </div>
    </div>
  </main>
}
