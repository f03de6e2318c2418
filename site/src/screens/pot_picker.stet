// The dialog that asks which pot a plant should go in.
import icons { Icon }
import widgets/dialog
import ../art/traps
import ../rules/garden { PotNumber }
import ../state/game

// `verb` goes before the name of a plant that's already in a pot.
pub view PotPicker(
  name: Str,
  hint: Str,
  verb: Str,
  on.choose: PotNumber,
  on.close,
  children: view(),
) {
  <dialog.Dialog class="pot-picker" aria-label="Choose a pot" on.close={on.close()}>
    <h2>"Which pot for {name}?"</h2>
    <p class="muted">{hint}</p>
    <div class="choices">
      for number in 0..4 {
        if game.garden.pots[number].plant is some(resident) {
          <button class="plain" on.click={on.choose(number)}>
            <traps.Portrait genes={resident.seedling.genes}/>
            "{verb} {resident.seedling.name}"
          </button>
        } else {
          <button class="plain" on.click={on.choose(number)}>
            <span class="free"><Icon name={icons.plus}/></span>
            "Use empty pot {number + 1}"
          </button>
        }
      }
    </div>
    children()
    <footer><button autofocus on.click={on.close()}>"Cancel"</button></footer>
  </dialog.Dialog>
}
