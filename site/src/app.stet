import icons { Icon }
import site
import widgets/dialog
import widgets/shortcuts { Command }
import widgets/toasts
import widgets/tooltips
import ./state/camera
import ./state/dressing
import ./state/workshop
import ./views/inspector { Inspector }
import ./views/racks { Racks }
import ./views/sharing { ShareBar }
import ./views/stage { Stage }
import ./views/toolbar { Toolbar }
import ./views/workshop_dialog { WorkshopDialog }

const config = site.Config { base: "./" }

type Shortcut = turn_left | turn_right | surprise | undo | redo

const commands = [
  Command { id: Shortcut.turn_left, label: "Turn left", keys: "q" },
  Command { id: Shortcut.turn_right, label: "Turn right", keys: "e" },
  Command { id: Shortcut.surprise, label: "Surprise", keys: "r" },
  Command { id: Shortcut.undo, label: "Undo", keys: "mod+z" },
  Command { id: Shortcut.redo, label: "Redo", keys: "mod+shift+z" },
]

fn run_shortcut(shortcut: Shortcut) {
  match shortcut {
    :turn_left => camera.turn(-1)
    :turn_right => camera.turn(1)
    :surprise => dressing.wear_surprise()
    :undo => dressing.go_back()
    :redo => dressing.go_forward()
  }
}

view Page() {
  var listener = shortcuts.Listener()

  <div
    class="page"
    on.keydown={if @listener.press(event, commands) is some(id) { run_shortcut(id) }}
  >
    <header>
      <h1><Icon name={icons.layers}/>"Fitting Room"</h1>
      <p class="muted">"Do your costume pieces work together?"</p>
      <Toolbar/>
    </header>
    <main>
      <div class="mirror"><Stage/></div>
      <section class="wardrobe" aria-label="Wardrobe"><Racks/></section>
      <div class="sharing"><ShareBar/></div>
      <section class="inspector" aria-label="Inspector"><Inspector/></section>
    </main>
    if workshop.job is some(job) { <WorkshopDialog job={job}/> }
    <dialog.ConfirmDialog/>
    <toasts.ToastList/>
    <tooltips.Tooltips/>
  </div>
}
