import icons { Icon }
import ../state

pub view UndoButtons() {
  <button
    class="ghost icon"
    aria-label="Undo"
    data-tip="Undo"
    disabled={not state.history.can_undo()}
    on.click={state.step(:back)}
  >
    <Icon name={icons.undo_2}/>
  </button>
  <button
    class="ghost icon"
    aria-label="Redo"
    data-tip="Redo"
    disabled={not state.history.can_redo()}
    on.click={state.step(:forward)}
  >
    <Icon name={icons.redo_2}/>
  </button>
}
