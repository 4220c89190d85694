# Reviews

## 2027-01-08, at 087765a

Two small bugs. Neither loses an item or gives a wrong row in Check wardrobe.

### Bugs, worst first

**1. Saving a drawing for a retired item takes it off, and the page then says that everything fits.**

- Input: add `retired` to Twin braids, and save. Wear the old code `SKIN1-BRAD2-HOOD3-75`. Press
  Draw it on the card, write `front: dye oval 0 120 30 10`, and save.
- Right: the code is unchanged, and the card says right, back and left, as the workshop's preview
  did. README.md says that saving an item that's already on takes nothing off, and that a direction
  stays missing until it's drawn. This save didn't retire anything.
- Seen: the braids come off, with no notice. The code is `SKIN1-HOOD3-75`, and the page says
  “Everything fits, from all four directions.” Undo brings back the braids and the card.

**2. A comment at the end of a `layer` line is refused if it has a colon.**

- Input: in New item, the lines `item XCAP Cap`, `slot head`, `layer hat # TODO: redraw the brim`
  and `all: dye box -20 40 40 10`.
- Right: it saves, as it does with `# redraw the brim`. README.md says that a `layer` line can end
  with a comment.
- Seen: Save is disabled, with “Line 3: Put a “layer” line above the first shape.” On a later
  `layer` line, such a comment or one with a web address gets ““layer” isn't a facing.” Neither
  message points to the comment.

### For the owner to decide

I saw each of these. None is against README.md, but each could hurt an artist.

- **Should a forbidden pair be pointed out when a code puts it on?** Add `never with RUFF` to the
  Hood, and wear `SKIN1-HOOD3-RUFF9-48`. Everything fits, and the outfit's text and JSON exports say
  nothing of the pair. Check wardrobe skips such outfits, so one could reach the game unnoticed.
- **Should the page warn when a rule buries an item?** Wear `SKIN1-SPECC-83`, and add “eyewear under
  ears”. From the front, the head is lifted along with the ears and covers the Spectacles, yet
  everything fits. Paint that's drawn as `head` goes under the skin too. With “ears over hat”, the
  eyes are drawn over the Eye patch.
- **Should a double click on Switch off count once?** Wear `SKIN1-TABD0-FURS3-SCRF2-SASH7-QUIV3-46`,
  and double-click it on the Tabard's sentence. The next card moves under the pointer, so the Fur
  cloak's rule goes off too, for every outfit. The page does say that 2 rules are switched off.
- **Is the check fast enough for a tangled wardrobe?** With 344 items, and one more random rule on
  each of the 301 copies, it finished in 13 to 22 seconds, with or without pairs. It stops at 25.
- **Should Restore the original warn that a save will drop the saved revision?** Neither step asks,
  and there's no history to get it back from.

Two limits that you've already accepted are as README.md says: a shape with no area counts as drawn,
and a code with no id puts on whichever item has its tag.

### What else I tried, and found right

All of it was on the built site, in Chromium.

- 988 random wardrobes with pairs, shared names, swaps, hiding, stowing and added rules, against a
  separate model that tries every outfit. I compared the check's JSON, its 5,522 Try on outfits, and
  one outfit's exported layers from each wardrobe.
- Putting on an item with a stowed rival, Undo, Redo, a reload, and 400 surprises with pairs.
- Damaged codes, a link, an item's text copied to an empty browser, and two items under one tag.
- Two tabs saving one item, full storage, a double click on Save, Escape pressed over and over on a
  draft, and the page's keys in a field, a menu and a dialog.
- Draw it from all seven rows at three window sizes, drawing a row in two saves, and searching for
  names with punctuation, accents and other scripts.
- 344 items with pairs and up to 20 added rules, and with 1,652 drawings to make. Each check took
  under a second.
