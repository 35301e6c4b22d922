// The first screen.
import icons { Icon }
import ../state/opening
import ./intake { Intake }

pub view Welcome() {
  <main class="welcome">
    <header>
      <p class="name"><Icon name={icons.printer}/>"Printed Report Extractor"</p>
      <h1>"Turn a printed report into a table."</h1>
      <p class="muted">
        "Mark one line of each kind, and drag the column edges. Headings are carried down and wrapped lines are rejoined. Save the recipe, and next month's report needs only pasting."
      </p>
      <div class="row">
        <button class="primary" on.click={opening.open_sample(true)}>
          "See a finished example"
        </button>
        <button on.click={opening.open_sample(false)}>"Mark a sample yourself"</button>
      </div>
    </header>
    <Illustration/>
    <section aria-label="Your own report"><Intake/></section>
  </main>
}

view Illustration() {
  <div
    class="illustration"
    role="img"
    aria-label="A record that a page banner breaks in two becomes one row, with its warehouse."
  >
    <div class="fanfold">
      <div>"WAREHOUSE: " <mark class="role-heading">"NORTH"</mark></div>
      <div>" RV-10  JAW SWIVEL       54"</div>
      <div>" " <mark class="role-detail">"RX-22  TOWING BRIDLE     9"</mark></div>
      <div class="perforation"></div>
      <div class="muted">"STOCK REPORT         PAGE 2"</div>
      <div>"        " <mark class="role-wrap">"WITH EYES"</mark></div>
      <div>" RZ-04  DECK CLEAT       31"</div>
    </div>
    <Icon name={icons.arrow_down}/>
    <div class="joined">
      <span><mark class="role-heading">"NORTH"</mark></span>
      <span><mark class="role-detail">"RX-22"</mark></span>
      <span>
        <mark class="role-detail">"TOWING BRIDLE"</mark> " "
        <mark class="role-wrap">"WITH EYES"</mark>
      </span>
      <span><mark class="role-detail">"9"</mark></span>
    </div>
  </div>
}
