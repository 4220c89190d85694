#!/usr/bin/env node
// Kills Chromium two seconds after a save. slow/crash.mjs does that after a minute of dressing.
import { crashAfter, expectOneOfEach, saveOneOfEach } from "./support/artist.mjs";
import { withPage } from "./support/page.mjs";

await withPage(async page => {
  await saveOneOfEach(page);
  await expectOneOfEach(page);
  await crashAfter(page, 2);
  await expectOneOfEach(page);
});
