// What a visitor sees.
import icons { Icon }
import ./sign_in { SignInForm }

pub view Welcome() {
  <main class="welcome">
    <div class="pitch">
      <p class="name"><Icon name={icons.activity}/>"Class Places"</p>
      <p class="headline">"Free classes, and no wasted places."</p>
      <ul>
        <li><Icon name={icons.ticket}/>"Book a place, or wait your turn for one."</li>
        <li>
          <Icon name={icons.repeat}/>"Can't make it? Your place goes to the first person waiting."
        </li>
        <li>
          <Icon name={icons.heart_handshake}/>
          "Canceling late only counts against you if your place goes unused."
        </li>
      </ul>
    </div>
    <div class="door"><SignInForm/></div>
  </main>
}
