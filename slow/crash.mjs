#!/usr/bin/env node
// Chromium writes a page's storage to disk less often the more it's used, so this dresses the figure
// for over a minute before it saves. Run it with SITE set to the folder of a built site.
import { setTimeout as sleep } from "node:timers/promises";
import { crashAfter, expectOneOfEach, press, saveOneOfEach } from "../test/support/artist.mjs";
import { withPage } from "../test/support/page.mjs";

await Promise.all([2, 20].map(seconds => withPage(async page => {
  for (let presses = 0; presses < 25; presses++) {
    await press(page, "Surprise");
    await sleep(3000);
  }

  await saveOneOfEach(page);
  await crashAfter(page, seconds);
  await expectOneOfEach(page);
})));
