# Reviews

## 2027-01-08, at 087765a

Two small bugs. Neither loses an item or gives a wrong row in Check wardrobe.

### Bugs, worst first

**1. Saving a drawing for a retired item takes it off, and the page then says that everything fits.**

- Input: add `retired` to Twin braids, and save. Wear the old code `SKIN1-BRAD2-HOOD3-75`. Press
  Draw it on the card, write `front: dye oval 0 120 30 10`, and save.
- Right: the code is unchanged, and the card says right, back and left, as the workshop's preview
  did. README.md says that saving an item that's already on takes nothing off, and that a direction
  stays missing until it's drawn. This save didn't retire anything.
- Seen: the braids come off, with no notice. The code is `SKIN1-HOOD3-75`, and the page says
  “Everything fits, from all four directions.” Undo brings back the braids and the card.

**2. A comment at the end of a `layer` line is refused if it has a colon.**

- Input: in New item, the lines `item XCAP Cap`, `slot head`, `layer hat # TODO: redraw the brim`
  and `all: dye box -20 40 40 10`.
- Right: it saves, as it does with `# redraw the brim`. README.md says that a `layer` line can end
  with a comment.
- Seen: Save is disabled, with “Line 3: Put a “layer” line above the first shape.” On a later
  `layer` line, such a comment or one with a web address gets ““layer” isn't a facing.” Neither
  message points to the comment.

### For the owner to decide

I saw each of these. None is against README.md, but each could hurt an artist.

- **Should a forbidden pair be pointed out when a code puts it on?** Add `never with RUFF` to the
  Hood, and wear `SKIN1-HOOD3-RUFF9-48`. Everything fits, and the outfit's text and JSON exports say
  nothing of the pair. Check wardrobe skips such outfits, so one could reach the game unnoticed.
- **Should the page warn when a rule buries an item?** Wear `SKIN1-SPECC-83`, and add “eyewear under
  ears”. From the front, the head is lifted along with the ears and covers the Spectacles, yet
  everything fits. Paint that's drawn as `head` goes under the skin too. With “ears over hat”, the
  eyes are drawn over the Eye patch.
- **Should a double click on Switch off count once?** Wear `SKIN1-TABD0-FURS3-SCRF2-SASH7-QUIV3-46`,
  and double-click it on the Tabard's sentence. The next card moves under the pointer, so the Fur
  cloak's rule goes off too, for every outfit. The page does say that 2 rules are switched off.
- **Is the check fast enough for a tangled wardrobe?** With 344 items, and one more random rule on
  each of the 301 copies, it finished in 13 to 22 seconds, with or without pairs. It stops at 25.
- **Should Restore the original warn that a save will drop the saved revision?** Neither step asks,
  and there's no history to get it back from.

Two limits that you've already accepted are as README.md says: a shape with no area counts as drawn,
and a code with no id puts on whichever item has its tag.

### What else I tried, and found right

All of it was on the built site, in Chromium.

- 988 random wardrobes with pairs, shared names, swaps, hiding, stowing and added rules, against a
  separate model that tries every outfit. I compared the check's JSON, its 5,522 Try on outfits, and
  one outfit's exported layers from each wardrobe.
- Putting on an item with a stowed rival, Undo, Redo, a reload, and 400 surprises with pairs.
- Damaged codes, a link, an item's text copied to an empty browser, and two items under one tag.
- Two tabs saving one item, full storage, a double click on Save, Escape pressed over and over on a
  draft, and the page's keys in a field, a menu and a dialog.
- Draw it from all seven rows at three window sizes, drawing a row in two saves, and searching for
  names with punctuation, accents and other scripts.
- 344 items with pairs and up to 20 added rules, and with 1,652 drawings to make. Each check took
  under a second.

## 2027-01-08, second review, at 88fcb83

Three bugs. The first loses a saved item, but only in a crash, and the others are small. None gives
a wrong outfit, layer list or row. The code is the same as in the review above, so its two bugs are
still open.

### Bugs, worst first

**1. A crash can lose an item that was saved 20 seconds before.**

- Input: in a browser with nothing saved, press R every three seconds, 25 times. In New item, save
  the lines `item XCAP Cap` and `slot head`. Wait 20 seconds, kill Chromium with SIGKILL, and open
  the page again in the same profile.
- Right: the Cap is on the racks. README.md says that an item's text isn't lost unless the artist
  agrees, and that what a crash loses is a draft. The workshop had closed, and the Cap was worn.
- Seen: the Cap and its text are gone, with no notice, in both of two tries. It was kept after waits
  of 40 and 70 seconds. With no presses of R, it was lost after 2 seconds and kept after 10.

**2. From an item's text, the keyboard can only reach Save by way of “Discard your changes?”**

- Input: in New item, change the text. Press Escape, Tab and Enter.
- Right: Tab goes to Save to wardrobe, and Enter saves. Tab and Shift+Tab indent in this field, and
  its guide (`stet doc code_view.CodeField`) gives Escape and then Tab as the way out.
- Seen: Escape asks “Discard your changes?”, Tab goes to Discard, and Enter throws the draft away.
  Save is only reached by Escape, Keep editing and then Tab, which nothing on the page explains.

**3. A well-formed path with an exponent or a plus sign is refused, for a reason that's untrue.**

- Input: in New item, the lines `item XPTH P`, `slot head`, `layer hat` and
  `front: dye M0 60 L1e-3 70 L-20 70Z`. It's the same with `3.5E-4` or `+10`.
- Right: it saves, or the message names the number. The guide asks for “an SVG path”, and these
  aren't among the forms that README.md says a path can't have.
- Seen: Save is disabled, with “Line 4: End a shape with “oval X Y RX RY”, “box X Y W H” or a path
  that starts with M.” It does start with M, and nothing points to the number.

### For the owner to decide

I saw each of these, and each could hurt an artist.

- **Should there be a way back from a copy that came without its `id` line?** Save an item and
  revise it. Save its text in a second browser, less the last line, as from a message that was cut
  short. Nothing warns, and the sender's codes are refused, as README.md says. But the whole text is
  then refused too, by both New item and Edit. Items are never deleted, so those codes can't be
  opened there until the site's storage is cleared. Losing a digit before the `-` in the `id` line
  does the same.
- **Should Restore the original go back to following the built-in item?** Revise the Hood, restore
  it, and save. A copy of today's Hood stays saved. When I served a build with a changed Hood, that
  browser still had the old one, with no sign of it, while a new browser had the new one.
- **Should the page do more about saved text that it can't read?** I had to write these into storage
  by hand. With an unreadable revision of the Hood, Edit shows the original, and Save replaces the
  revision without asking, though a new item does ask. If the whole list of items or of rules can't
  be read, the page opens without them and says nothing. Their keys are just `items` and `rules`,
  which another page on the same origin could use.
- **Should a refused link stay in the address?** Open `#SKIN1-XCAP9-A2LKK-23`, and save the item
  that it lacks: `item XCAP Cap`, `slot head`, `layer hat` and `all: dye box -20 40 40 10`. Dress
  some other way, and reload. The link's outfit replaces yours, and only Undo has it.
- **Should the page point out an item that has no art from some direction?** A hat with only a
  `front:` shape vanishes from the other three. The page says “Everything fits, from all four
  directions”, and Check wardrobe has no row for it.
- **Should an outfit's JSON give tags for what's hidden and stowed?** It has only words, such as
  `"Sword"` and `"Body: ears"`, and two items can have one name.

### What else I tried, and found right

All of it was on the built site, in Chromium.

- The SVG and the JSON against the page's pictures and layer lists, for 120 surprises.
- 3,000 random paths, some damaged. The workshop accepted none that Chromium can't read.
- Paint on each of the body's nine parts, in 700 surprises from four directions. The body never
  covered it, even among built-in items whose rules move layers.
- The site in a subfolder, with a query, and its links and check there. Back and Forward after a
  link, and coming back to a page after another tab had saved items.
- An item's text sent with CRLF, tabs, blank lines, a byte order mark or a comment on top, which all
  kept its id. Pasted twice, or indented with no-break spaces, it's refused by line.
- The check's search and sort through Draw it and a save, and its filter through another tab's save.
  A double click on a rule's Delete and on each button that opens a dialog. Revising a rule that's
  switched off.
- Sizes. With 1,032 items, the page opened and the check finished in under two seconds each. An item
  of 4,096 shapes, and 14 worn items of 12 layers each, stayed quick. Only extremes were slow: about
  3 seconds a click with 35 layers on each of the 14, and 6 for a key in a path of 20,000 points.
