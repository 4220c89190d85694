// An editor for an item's text, beside the figure that's trying it on.
import router
import extra/code_view
import ../rules/layers/figure { Figure }
import ../rules/problems/outfit_problem { find_problems }
import ../rules/problems/wording { with_facings }
import ../rules/workshop/drafts { judge }
import ../rules/workshop/save_effect { outfit_for_preview }
import ../state/dressing
import ../state/studio
import ../state/workshop { Job }
import ./item_guide { ItemGuide }
import ./portrait { Portrait }
import ./wide_dialog { WideDialog }

pub view WorkshopDialog(job: Job) {
  var text = job.first_text
  var preview = studio.figure_in(job.sample else dressing.outfit)

  live verdict = judge(@text, job.revising, studio.wardrobe)
  live unknown_tags = match @verdict {
    :accepted(item, wardrobe) => item.never_with.filter(tag => not wardrobe.items.has(tag))
    :refused(_) => []
  }

  // The last good picture stays while a line is half typed.
  task follow_text {
    restart on @text

    if @verdict is :accepted(item, wardrobe) {
      outfit = outfit_for_preview(item, job.sample else dressing.outfit, wardrobe)
      @preview = studio.figure_from(wardrobe, outfit)
    }
  }

  task guard_draft {
    run while @text != job.first_text

    await router.ask_before_leaving("Leave without saving this item?")
  }

  <WideDialog
    title={if job.revising is none { "New item" } else { "Edit item" }}
    on.close={workshop.close(@text)}
  >
    <div class="bench">
      <div class="editor">
        <ItemText text={edit @text}/>
        if @verdict is :refused(bad) {
          <p class="mistake danger" role="alert">"Line {bad.number}: {bad.message}"</p>
        }
        if not @unknown_tags.is_empty() {
          <p class="unknown-tags warning" role="status">
            "No item here has the tag {@unknown_tags.join(" or ")}. That's fine if a teammate's item does."
          </p>
        }
        <div class="row">
          <button
            class="primary"
            disabled={@verdict is :refused(_)}
            on.click={workshop.save(@text)}
          >
            "Save to wardrobe"
          </button>
          if job.revising is some(tag) and studio.stock.items.get(tag) is some(original) {
            <button
              disabled={@text == original.source}
              on.click={if await workshop.may_discard(@text) { @text = original.source }}
            >
              "Restore the original"
            </button>
          }
        </div>
        <small class="muted">
          "Items are kept in this browser. To pass one on, save it, and send all the text that Edit shows."
        </small>
        <ItemGuide/>
      </div>
      <Preview figure={@preview}/>
    </div>
  </WideDialog>
}

// The field's way out is Escape and then Tab, so only a second Escape may reach the dialog.
view ItemText(edit text: Text) {
  var is_after_escape = false

  <code_view.CodeField
    id="item-text"
    aria-label="Item text"
    aria-describedby="item-text-keys"
    value={edit @text}
    on.keydown={
      if event.key == "Escape" and (event.repeat or not @is_after_escape) {
        event.prevent_default()
      }
      if event.key != "Shift" { @is_after_escape = event.key == "Escape" }
    }
    on.pointerdown={@is_after_escape = false}
    on.blur={@is_after_escape = false}
  />
  <small id="item-text-keys" class="muted">
    "Tab indents. Escape and then Tab leaves the text."
  </small>
}

view Preview(figure: Figure) {
  live stacks = figure.stacks()

  <div class="preview">
    <div class="sides">
      for stack in @stacks key stack.facing { <Portrait stack={stack} skin={figure.skin}/> }
    </div>
    for i, problem in find_problems(@stacks) key i {
      <p>
        <strong>"{problem.kind().title}. "</strong>
        {with_facings(problem.sentences(), problem.facings)}
      </p>
    }
  </div>
}
