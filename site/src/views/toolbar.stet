import icons { Icon }
import widgets/menus
import ../examples
import ../rules/outfit { Outfit }
import ../state/check
import ../state/dressing
import ./check_dialog { CheckDialog }
import ./export_dialog { ExportDialog }

pub view Toolbar() {
  var is_exporting = false

  <div class="toolbar">
    <button
      class="icon ghost"
      aria-label="Undo"
      data-tip="Undo a change of outfit"
      disabled={not dressing.history.can_undo()}
      on.click={dressing.go_back()}
    >
      <Icon name={icons.undo_2}/>
    </button>
    <button
      class="icon ghost"
      aria-label="Redo"
      data-tip="Redo"
      disabled={not dressing.history.can_redo()}
      on.click={dressing.go_forward()}
    >
      <Icon name={icons.redo_2}/>
    </button>
    <button
      class="ghost"
      data-tip="A random outfit"
      data-tip-keys="R"
      on.click={dressing.wear_surprise()}
    >
      <Icon name={icons.dices}/>"Surprise"
    </button>
    <ExampleMenu/>
    <button class="ghost" on.click={check.open()}>
      <Icon name={icons.list_checks}/>"Check wardrobe"
    </button>
    <button class="primary" on.click={@is_exporting = true}>
      <Icon name={icons.download}/>"Export"
    </button>
  </div>
  if check.is_open { <CheckDialog/> }
  if @is_exporting { <ExportDialog on.close={@is_exporting = false}/> }
}

view ExampleMenu() {
  <menus.Menu class="ghost">
    view label() { <Icon name={icons.shirt}/>"Examples" }
    for example in examples.all {
      <menus.MenuItem aria-label={example.name} on.click={_ = dressing.wear_code(example.code)}>
        {example.name}<small class="muted">{example.shows}</small>
      </menus.MenuItem>
    }
    <menus.MenuItem on.click={dressing.wear(Outfit { skin: dressing.outfit.skin })}>
      "Take everything off"
    </menus.MenuItem>
  </menus.Menu>
}
