import icons { Icon }
import site
import widgets/toasts
import widgets/tooltips
import ./views/inspector { Inspector }
import ./views/racks { Racks }
import ./views/sharing { ShareBar }
import ./views/toolbar { Toolbar }
import ./views/stage { Stage }

const config = site.Config { base: "./" }

view Page() {
  <div class="page">
    <header>
      <h1><Icon name={icons.layers}/>"Fitting Room"</h1>
      <p class="muted">"Do your costume pieces work together?"</p>
      <Toolbar/>
    </header>
    <main>
      <div class="center"><Stage/><ShareBar/></div>
      <section class="wardrobe" aria-label="Wardrobe"><Racks/></section>
      <section aria-label="Inspector"><Inspector/></section>
    </main>
    <toasts.ToastList/>
    <tooltips.Tooltips/>
  </div>
}
