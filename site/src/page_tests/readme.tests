// README.md's examples, as they're written there.
import test_tabs { css, open_tab }
import ../app
import ./helpers/fixtures { all_well, hooded_braids }
import ./helpers/steps { add_item, drawn, exported, first_path, save_at_caret, wear_code }

with test_tabs

test "an artist wears a code, reads its problem, draws what's missing and exports" {
  set_time_limit(120s)
  tab = open_tab("/")
  wear_code(tab, hooded_braids)
  expect first_path(tab, "Twin braids: back hair", "fill") == "#ff2bd6ff"
  expect tab.texts(css(".problem p"))
    == ["Twin braids has no “tucked” back hair, which Hood needs."]
  tab.click("Draw it")
  save_at_caret(tab, "all: dye oval 0 120 30 10")
  expect tab.texts(css(".verdict")) == [all_well]
  start = """
    Share code: SKIN1-BRAD2-HOOD3-75

    Contradictions: none

    Missing alternates: none

    Layers facing front, from back to front:
       1. Hood: hat back
       2. Body: legs
       3. Body: torso
       4. Body: right arm
       5. Body: left arm
       6. Twin braids: back hair, tucked
    """
  expect exported(tab, "Text, for the artist").lines()[..13].join("\n") == start
}

const bonnet = """
  item XBON Bonnet
  slot head
  dye sky
  hide ears
  swap back_hair for tucked
  rule hat over hair
  never with RUFF
  layer hat # The bows only show from the front.
    all: dye M-50 80 C-50 20 50 20 50 80 Q0 58 -50 80Z
    front: pair white oval -44 82 7 7
  """

test "the whole item saves, and fits" {
  set_time_limit(120s)
  tab = open_tab("/")
  add_item(tab, bonnet)
  expect drawn(tab).last() == "Bonnet: hat" and not drawn(tab).has("Body: ears")
  expect tab.texts(css(".verdict")) == [all_well]
}
