// What a visitor sees at any address, until they sign in.
import icons { Icon }
import ./layout { app_name }
import ./sign_in { SignInForm }

pub view Welcome() {
  <main class="welcome">
    <div class="pitch">
      <p class="row wordmark"><Icon name={icons.clipboard_check}/>{app_name}</p>
      <p class="headline">"The checklist that remembers what it caught."</p>
      <ul>
        <li><Icon name={icons.list_checks}/>"Run it together before every delivery."</li>
        <li><Icon name={icons.flag}/>"Record what each line catches, and what slips through."</li>
        <li><Icon name={icons.archive}/>"Keep it short, without dropping the lines that work."</li>
      </ul>
    </div>
    <div class="entry"><SignInForm/></div>
  </main>
}
