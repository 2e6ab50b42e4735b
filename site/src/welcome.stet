// What a visitor sees at any address.
import icons { Icon }
import ./sign_in { SignInForm }

pub view Welcome() {
  <main class="welcome">
    <div class="cover">
      <Icon name={icons.scale}/>
      <h1>"Lessons and Their Limits"</h1>
      <p>
        "What our finished projects have taught us, with the exceptions set beside the successes, and the circumstances in which each lesson has held."
      </p>
    </div>
    <div class="way-in"><SignInForm/></div>
  </main>
}
