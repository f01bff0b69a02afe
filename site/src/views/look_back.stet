// Looking back on an evening: its glass, and a card that says what went wrong.
import icons { Icon }
import ../evening
import ./chapel { BareWall }
import ./lancets { LancetKey, Lancets }

pub view LookBackScene() {
  <BareWall/>
  <div class="look-back">
    <header>
      <h2 tabindex="-1" autofocus>"Looking back, {evening.recital.year()}"</h2>
      // This is well away from the walk's buttons, so a double click can't throw the evening away.
      <button class="ghost" on.click={evening.walk_on()}>
        <Icon name={icons.arrow_left}/>"The walk home"
      </button>
    </header>
    <figure><Lancets/><LancetKey/></figure>
  </div>
}
