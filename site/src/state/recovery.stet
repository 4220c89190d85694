// What a crash took comes back a moment after the page opens, and a link may need an item from it.
import ../rules/codes/share_code { Unwearable, code_in, decode }
import ./studio

// Nothing says that a crash has taken nothing, so this goes by the clock.
var may_be_recovering = true

task allow_for_recovery {
  await sleep(1s)
  @may_be_recovering = false
}

// Ends at once, unless the link lacks an item that could still be on its way back.
pub fn wait_for_items_in(link: Text) {
  await until not (@may_be_recovering and lacks_an_item(link))
}

fn lacks_an_item(link: Str) -> Bool {
  _ = decode(code_in(link), studio.wardrobe) catch reason {
    return reason is Unwearable(:unknown_item(_))
  }

  false
}
