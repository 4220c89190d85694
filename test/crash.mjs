#!/usr/bin/env node
// Kills Chromium two seconds after a save. slow/crash.mjs does that after a minute of dressing.
import { capCode, crashAfter, expectOneOfEach, find, plantOneOfEach, renameCap, save, saveOneOfEach } from "./support/artist.mjs";
import { withPage } from "./support/page.mjs";

await withPage(async page => {
  await saveOneOfEach(page);
  await expectOneOfEach(page);
  await crashAfter(page, 2, `#${capCode}`);
  await find(page, ".share code", { words: capCode, patience: 2 });
  await expectOneOfEach(page);
});

await withPage(async page => {
  await plantOneOfEach(page);
  await page.quit().then(page.open);
  await renameCap(page);
  await crashAfter(page, 2);
  await expectOneOfEach(page, "Flat cap");
});

// A site has about 5.2 MB. A spare copy of the first wardrobe fits until the second save, and one of
// the other never does.
for (const size of [2_550_000, 4_800_000]) await withPage(async page => {
  await plantOneOfEach(page, "x".repeat(size));
  await page.quit().then(page.open);
  await save(page, "New item", () => "item XONE One\nslot head");
  await save(page, "New item", () => `item XTWO Two\nslot head\n#${"x".repeat(200_000)}`);
  await crashAfter(page, 2);
  for (const words of ["Pad", "One", "Two"]) await find(page, ".tile", { words });
  await expectOneOfEach(page);
});
