import icons { Icon }
import ../state/dressing

pub view Toolbar() {
  <div class="toolbar">
    <button
      class="icon ghost"
      aria-label="Undo"
      data-tip="Undo a change of outfit"
      disabled={not dressing.history.can_undo()}
      on.click={dressing.go_back()}
    >
      <Icon name={icons.undo_2}/>
    </button>
    <button
      class="icon ghost"
      aria-label="Redo"
      data-tip="Redo"
      disabled={not dressing.history.can_redo()}
      on.click={dressing.go_forward()}
    >
      <Icon name={icons.redo_2}/>
    </button>
  </div>
}
