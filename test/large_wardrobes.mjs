#!/usr/bin/env node
// Times Check wardrobe in the built site.
import assert from "node:assert/strict";
import { readFileSync } from "node:fs";
import { plant, timeCheck, withPage } from "./support/page.mjs";

const builtIn = ["hair", "headwear", "clothes", "extras", "gear"]
  .flatMap(name => readFileSync(`site/src/wardrobe/${name}.txt`, "utf8").split(/^(?=item )/m));

let tagsUsed = 0;
function newTag() {
  const number = tagsUsed++;
  return "X" + [number / 676, number / 26 % 26, number % 26].map(it => String.fromCharCode(65 + it)).join("");
}

const copies = builtIn.flatMap(text => [2, 3, 4, 5, 6, 7, 8].map(
  number => text.replace(/^item \w+ (.*)/, (_, name) => `item ${newTag()} ${name} ${number}`),
));

// Every copy of an item on the left is never worn with any copy of the one on the right. Each item
// is also in one pair of its own, so that none can stand for another.
const forbidden = { Hood: "Ruff", Quiver: "Fur cloak", Sash: "Tabard" };
const everything = [...builtIn, ...copies];
const tagOf = text => text.slice(5, 9), kindOf = text => text.match(/^item \w+ (.*?)( \d)?\n/)[1];
const paired = everything.map((text, at) => {
  const others = everything.filter(other => kindOf(other) === forbidden[kindOf(text)]);
  return `${text}\nnever with ${[...others, everything[(at + 100) % everything.length]].map(tagOf).join(" ")}`;
});

// The rules run round these eleven parts, which only ten slots can supply. No outfit has the loop,
// but it would take trying most of the ways to share the parts out to be sure of that.
const ring = "pack cloak hat_back shoes trousers strap pendant drape shoulders collar beard".split(" ");
const ringRules = ring.map((part, at) => ({
  part, relation: "over", others: [ring[(at + 1) % ring.length]], facings: ["front", "right", "back", "left"],
}));
const tangled = [
  ...builtIn.map(text => /^item (PONY|WIZD)/.test(text) ? `${text}\nswap ears for pointed` : `${text}\nretired`),
  ..."hair head face top armor legs feet cloak neck waist".split(" ").flatMap(slot => ring.map(
    part => `item ${newTag()} Piece\nslot ${slot}\nlayer ${part}\nall: dye box 0 0 9 9`,
  )),
];

await withPage(async page => {
  // The worker's script hasn't been fetched yet.
  page.isOffline = true;
  assert.equal((await timeCheck(page, 10)).summary, "3 contradictions and 7 drawings to make.");
  page.isOffline = false;

  await plant(page, copies).then(page.load);
  const large = await timeCheck(page, 10);
  assert.match(large.summary, /^\d+ contradictions and 56 drawings to make\.$/);
  assert(large.seconds < 5, `344 items took ${large.seconds} s`);

  await plant(page, paired).then(page.load);
  const picky = await timeCheck(page, 10);
  assert.equal(picky.summary, "0 contradictions and 56 drawings to make.");
  assert(picky.seconds < 5, `344 items with pairs took ${picky.seconds} s`);

  await plant(page, tangled, { rules: { added: ringRules } }).then(page.load);
  const closed = await timeCheck(page, 1);
  assert(closed.wasWorking && !closed.summary && closed.isClosed && closed.seconds < 3, JSON.stringify(closed));
  const stopped = await timeCheck(page, 40);
  assert.match(stopped.summary, /^This check is incomplete\. It had found 0 contradictions and 1 drawing /);
  assert(stopped.rows === 1 && stopped.seconds < 32, JSON.stringify(stopped));
});
