// What a visitor sees before signing in.
import icons { Icon }
import ./sign_in { SignInForm }

pub view Welcome() {
  <main class="welcome">
    <div class="pitch">
      <p class="name"><Icon name={icons.train_front}/>"Late at My Station"</p>
      <h1>"Train late? Claim for the delay at your own stop."</h1>
      <ol>
        <li><b>"Tell us your journey"</b>"Your ticket number, train, stop and fare."</li>
        <li><b>"We check the log"</b>"Everyone is answered from the same train times."</li>
        <li>
          <b>"A clerk settles it"</b>"If a time is corrected later, your refund can only go up."
        </li>
      </ol>
    </div>
    <div class="entry"><SignInForm/></div>
  </main>
}
