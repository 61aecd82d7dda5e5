import ../rules/wake { Weight }
import ./jump { go_to_board }
import ./plane { Plane }

// The title, over a picture of three aircraft on their way to a runway.
pub view Opening() {
  <header>
    <hgroup>
      <h1>"Who Lands First"</h1>
      <p>
        "Eight aircraft want one runway. Taking them as they come is fair, and slow. How much time can a better order save, and who pays for it?"
      </p>
      <p><button on.click={go_to_board()}>"Skip to the runway ↓"</button></p>
    </hgroup>
    <div class="approach" aria-hidden="true">
      <div class="tarmac"></div>
      <Plane weight={Weight.super}/>
      <span class="trail long"></span>
      <Plane weight={Weight.light}/>
      <Plane weight={Weight.heavy}/>
      <span class="trail"></span>
    </div>
  </header>
}
