#!/usr/bin/env node
// Chromium writes a page's storage to disk less often the more it's used, so this dresses the figure
// for over a minute before it saves. Run it with SITE set to the folder of a built site.
import { setTimeout as sleep } from "node:timers/promises";
import { crashAfter, expectOneOfEach, plantOneOfEach, press, renameCap, saveOneOfEach } from "../test/support/artist.mjs";
import { withPage } from "../test/support/page.mjs";

const afterDressing = use => withPage(async page => {
  for (let presses = 0; presses < 25; presses++) {
    await press(page, "Surprise");
    await sleep(3000);
  }

  await use(page);
});

await Promise.all([
  ...[2, 20].map(seconds => afterDressing(async page => {
    await saveOneOfEach(page);
    await crashAfter(page, seconds);
    await expectOneOfEach(page);
  })),

  // The older page's saves haven't reached the disk when this one takes its place.
  afterDressing(async page => {
    await plantOneOfEach(page);
    await page.load();
    await renameCap(page);
    await crashAfter(page, 2);
    await expectOneOfEach(page, "Flat cap");
  }),
]);
