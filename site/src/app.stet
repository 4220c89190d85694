import icons { Icon }
import site
import widgets/tooltips
import ./views/inspector { Inspector }
import ./views/racks { Racks }
import ./views/stage { Stage }

const config = site.Config { base: "./" }

view Page() {
  <div class="page">
    <header>
      <h1><Icon name={icons.layers}/>"Fitting Room"</h1>
      <p class="muted">"Do your costume pieces work together?"</p>
    </header>
    <main>
      <div class="center"><Stage/></div>
      <section class="wardrobe" aria-label="Wardrobe"><Racks/></section>
      <section aria-label="Inspector"><Inspector/></section>
    </main>
    <tooltips.Tooltips/>
  </div>
}
