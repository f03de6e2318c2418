// The parts that the nursery's sections share.
import icons { Icon }
import ../state/game

pub view Heading(title: Str, children: view()) {
  <header>
    <h2>{title}</h2>
    children()
  </header>
}

// Sets out cards, six across if there's room.
pub view Bench(children: view()) {
  <div class="bench">children()</div>
}

// A row of buttons. One that has the class "refused" is dimmed.
pub view Moves(children: view()) {
  <div class="moves">children()</div>
}

pub view RestButton(name: Str, on.rest) {
  <button
    class="small"
    class.refused={
      game.garden.frame_refusal() is not none or game.garden.frame.free_place() is none
    }
    aria-label="Rest {name}"
    data-tip="Put it to sleep in the cold frame"
    on.click={on.rest()}
  >
    <Icon name={icons.snowflake}/>
    "Rest"
  </button>
}
