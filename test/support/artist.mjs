// What an artist saves before a crash, and looks for afterward.
import assert from "node:assert/strict";
import { setTimeout as sleep } from "node:timers/promises";
import { plant } from "./page.mjs";

const cap = "item XCAP Cap\nslot head\nlayer hat\nall: dye box -20 40 40 10";
export const capCode = "SKIN1-XCAP9-A2LKK-23";

// Waits up to `patience` seconds for an element, and gives its text. With `words`, that has to be
// its text or its label. It can also click the element, or put a `value` in it.
export function find(page, selector, { words, patience = 20, click, value } = {}) {
  return page.run(async (selector, { words, patience, click, value }) => {
    const frame = () => new Promise(requestAnimationFrame), end = performance.now() + patience * 1000;
    const look = () => [...document.querySelectorAll(selector)]
      .findLast(it => !words || it.textContent.trim() === words || it.ariaLabel === words);
    while (!look() && performance.now() < end) await frame();
    const found = look();
    if (!found) throw new Error(`The page has no ${selector} ${words ?? ""}`);
    if (click) found.click();
    if (value !== undefined) {
      found.value = value;
      found.dispatchEvent(new Event("input", { bubbles: true }));
    }
    await frame();
    return found.matches("textarea") ? found.value : found.textContent;
  }, selector, { words, patience, click, value });
}

export const press = (page, words) => find(page, "button", { words, click: true });

// Gives the text of the file that a button offers, and keeps it off the disk.
async function download(page, button) {
  await page.send("Page.setDownloadBehavior", { behavior: "deny" });
  await page.run(() => {
    const create = URL.createObjectURL;
    URL.createObjectURL = file => create(window.offered = file);
  });
  await press(page, button);
  return page.run(() => window.offered.text());
}

async function wear(page, code) {
  await find(page, "[aria-label='Paste a share code']", { value: code });
  await press(page, "Wear it");
  assert.equal(await find(page, ".share code"), code);
}

export async function save(page, opener, change) {
  await press(page, opener);
  await find(page, "textarea", { value: change(await find(page, "textarea")) });
  await press(page, "Save to wardrobe");
  assert(await page.run(() => !document.querySelector("dialog")), "the workshop is still open");
}

export async function saveOneOfEach(page) {
  await save(page, "New item", () => cap);
  await wear(page, "SKIN1-HOOD3-75");
  await save(page, "Edit Hood", text => `${text}\n# mine`);
  await wear(page, "SKIN1-TABD0-FURS3-SCRF2-SASH7-QUIV3-46");
  await press(page, "Switch off: Tabard puts vest over belt.");
  await press(page, "Rules");
  await press(page, "Add rule");
}

// This is what `saveOneOfEach` left in the browser when the page used the area :local.
export function plantOneOfEach(page, padding = "") {
  const facings = ["front", "right", "back", "left"];
  return plant(page, [cap, "item HOOD Hood\nslot head\n# mine", `item XPAD Pad\nslot face\n#${padding}`], {
    ids: { XCAP: "A2LKK" },
    rules: {
      added: [{ part: "belt", relation: "under", others: ["shirt"], facings }],
      switched_off: [{ owner: "TABD", rule: { part: "vest", relation: "over", others: ["belt"], facings } }],
    },
  });
}

export async function renameCap(page) {
  await wear(page, capCode);
  await save(page, "Edit Cap", text => text.replace("Cap", "Flat cap"));
}

export async function crashAfter(page, seconds, fragment) {
  await sleep(seconds * 1000);
  await page.crash();
  await page.open(fragment);
}

export async function expectOneOfEach(page, capName = "Cap") {
  await find(page, ".tile", { words: capName, patience: 2 });
  await wear(page, capCode);
  await wear(page, "SKIN1-HOOD3-75");
  await press(page, "Edit Hood");
  assert.match(await find(page, "textarea"), /\n# mine$/);
  await press(page, "Close");
  await press(page, "Check wardrobe");
  await find(page, ".summary");
  const check = JSON.parse(await download(page, "Download JSON"));
  assert.deepEqual(check.rules_added, ["Your rule puts belt under shirt."]);
  assert.deepEqual(check.rules_switched_off, [{ tag: "TABD", rule: "Tabard puts vest over belt." }]);
  await press(page, "Close");
}
