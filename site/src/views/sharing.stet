// The share code, going out and coming in.
import browser
import icons { Icon }
import router
import widgets/toasts
import ../state/dressing
import ../state/recovery

task open_link {
  restart on router.fragment()

  if router.fragment().is_empty() { return }
  await recovery.wait_for_items_in(router.fragment())
  if dressing.wear_code(router.fragment()) is some(why) {
    toasts.show("The link's outfit wasn't put on. {why}", kind: :error, duration: 0s)
  } else if Href.on_this_site(router.url.cut('#').0) is some(this_page) {
    // If the code stayed in the address, a reload would undo any later changes.
    router.replace(this_page)
  }
}

action copy_text(text: Text) {
  queue if running

  if await Clipboard.write(text) {
    toasts.show("Copied.", kind: :success)
  } else {
    toasts.show(
      "This browser wouldn't copy it. Select the code, and copy it by hand.",
      kind: :error,
    )
  }
}

fn copy_link() {
  copy_text("{window.origin}{window.location.pathname}#{dressing.code}")
}

pub view ShareBar() {
  <section class="share" aria-label="Share code">
    <code>{dressing.code}</code>
    <div class="actions">
      <button class="small" on.click={copy_text(dressing.code)}>
        <Icon name={icons.clipboard}/>"Copy code"
      </button>
      <button class="small" on.click={copy_link()}><Icon name={icons.link}/>"Copy link"</button>
      <CodeEntry/>
    </div>
  </section>
}

view CodeEntry() {
  var pasted = ""
  var refusal: Text? = none

  fn wear() {
    @refusal = dressing.wear_code(@pasted)
    if @refusal is none { @pasted = "" }
  }

  <form on.submit={wear()} on.input={@refusal = none}>
    <input
      aria-label="Paste a share code"
      placeholder="Paste a share code"
      autocomplete="off"
      spellcheck="false"
      value={edit @pasted}
    />
    <button class="small" disabled={@pasted.is_blank()}>"Wear it"</button>
  </form>
  if @refusal is some(why) { <p class="refusal danger" role="alert">{why}</p> }
}
