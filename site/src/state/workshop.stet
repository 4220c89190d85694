// The item that's being written or revised.
import browser
import widgets/dialog
import widgets/toasts
import ../rules/item { Item }
import ../rules/outfit { Outfit }
import ../rules/problems/problem { Gap }
import ../rules/tag { Tag, artists_initial }
import ../rules/workshop/drafts { judge }
import ../rules/workshop/opening_text { starter_text, text_to_edit }
import ../rules/workshop/save_effect { Effect, effect_of_saving }
import ../rules/workshop/stub { with_stub }
import ./dressing
import ./saves
import ./studio

// `revising` is none for a new item. `seen` is what was saved under its tag when the job began.
// With a `sample`, the item is previewed in that outfit, and saving it doesn't put it on.
pub data Job { revising: Tag?, first_text: Text, seen: Text? = none, sample: Outfit? = none }

pub var job: Job? = none

// The tag is random so that two artists are unlikely to give it to different items.
pub fn start_new() {
  var tag: Text = artists_initial
  for _ in 0..3 { tag.push('A' + u8(Random.below(26))) }
  @job = Job { revising: none, first_text: starter_text(tag) }
}

pub fn revise(item: Item) { open(item.tag, text_to_edit(item)) }

fn open(tag: Tag, text: Str, sample: Outfit? = none) {
  @job = Job { revising: tag, first_text: text, seen: saves.text_of(tag), sample }
}

pub action draw(gap: Gap, item: Item, sample: Outfit? = none) {
  restart if running

  stub = with_stub(text_to_edit(item), gap)
  open(gap.owner.tag, stub.above + stub.below, sample: sample)
  await next_draw()

  // The browser scrolls to the caret when the field gets the focus, so the caret has to go first.
  // `Window.place_caret` does those the other way round, which shows the end of the text.
  caret = stub.above.utf16_size()
  document.element("textarea#item-text").set_selection_range(caret, caret)
  Window.focus("item-text")
}

pub action save(text: Text) {
  skip if running

  begun = @job else return
  var seen = begun.seen
  loop {
    // The wardrobe may have changed while a question was open.
    :accepted(item, _) = judge(text, begun.revising, studio.wardrobe) else return
    effect = effect_of_saving(item, studio.wardrobe, dressing.outfit, begun.sample is none)
    match saves.save_item(item, seen) {
      :saved => return finish(item, effect)
      :blocked => {
        seen = saves.text_of(item.tag)
        if not await may_replace(item.tag) { return }
      }
      :failed => {
        toasts.show(
          "The item couldn't be saved in this browser. Copy its text somewhere safe.",
          kind: :error,
        )
        return
      }
    }
  }
}

fn finish(item: Item, effect: Effect) {
  match effect {
    :leave => {}
    :put_on => dressing.put_on(item)
    :take_off => dressing.take_off(item.slot)
  }

  @job = none
}

fn may_replace(tag: Tag) -> Bool {
  await dialog.confirm(
    "Replace what's saved as {tag}?",
    detail: "It isn't the text that you started from. It may have been changed in another tab.",
    accept: "Replace it",
    decline: "Keep editing",
    is_destructive: true,
  )
}

pub action close(text: Text) {
  skip if running

  if await may_discard(text) { @job = none }
}

pub fn may_discard(text: Text) -> Bool {
  if text == @job?.first_text { return true }
  await dialog.confirm(
    "Discard your changes?",
    accept: "Discard",
    decline: "Keep editing",
    is_destructive: true,
  )
}
