// What floats at the foot of the screen: the nursery's undo button, and the toasts, which keep
// clear of it.
import icons { Icon }
import widgets/toasts
import ../state/game
import ../words

pub view UndoOffer() {
  <div class="undo" role="status">
    if game.offer is some(move) {
      <button on.click={game.undo()}>
        <Icon name={icons.undo_2}/>
        {words.undo_label(move)}
      </button>
    }
  </div>
}

// These are the messages about moves, and the warning about a failed save.
pub view Toasts(is_in_nursery: Bool) {
  <toasts.ToastList class="floating" class.above-undo={is_in_nursery and game.offer is not none}/>
}
