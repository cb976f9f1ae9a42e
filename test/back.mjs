#!/usr/bin/env node
// What the browser's own Back button brings back.
import assert from "node:assert/strict";
import { setTimeout as sleep } from "node:timers/promises";
import { run } from "./support/chromium.mjs";
import { chooseNight, keptGames, play, settle, stateOf, textOf } from "./support/game.mjs";

// A page that was loaded afresh would pass every one of these tests.
async function backToCachedPage(tab) {
  const before = tab.restorations;
  await tab.travel(-1);
  assert.equal(tab.restorations, before + 1, "the page didn't come from the back/forward cache");
}

async function pickUpWithHintsInSecondPage(tab) {
  await tab.type("/");
  await play(tab, "Step");
  await tab.type("/?night=2");
  await chooseNight(tab, 1);
  await tab.click("button", "Hints");
}

await run({
  async "Back shows the kept game, with its help"(tab) {
    await pickUpWithHintsInSecondPage(tab);
    await play(tab, "Step", "Step", "Step", "Step");
    await backToCachedPage(tab);
    assert.equal(await stateOf(tab), "Teenager 3:15 stair 5 7");
    await play(tab, "Stretch", "Step", "Stretch", "Wait for the hum", "Stretch");
    assert.match(await textOf(tab, ".award"), /^★☆/);
  },

  async "Back starts afresh if the game has been dropped since"(tab) {
    await pickUpWithHintsInSecondPage(tab);
    await tab.click("button", "Start over");
    await backToCachedPage(tab);
    assert.equal(await stateOf(tab), "Teenager 2:00 the hall 11");
  },

  async "Back after a win starts afresh, with no review, and keeps the stars"(tab) {
    await tab.type("/");
    await play(tab, "Step", "Step", "Step", "Step", "Step", "Stretch", "Step", "Stretch", "Wait", "Stretch");
    assert.equal(await textOf(tab, ".summary h2"), "In bed, and nobody knows.");
    await tab.type("/?night=2");
    await backToCachedPage(tab);
    assert.equal(await textOf(tab, ".tonight h2"), "Night 1 · The movie ran late");
    assert.equal(await stateOf(tab), "Teenager 2:00 the hall 11");
    assert.deepEqual(await tab.texts(".summary, .chart"), []);
    await tab.click("[aria-label=Nights]");
    assert.equal(await textOf(tab, ".night:first-child .stars"), "★★ | ☆☆");
  },

  async "Back doesn't resume the waiting, from another night or another site"(tab) {
    for (const elsewhere of ["/?night=4", "data:text/html,Another site"]) {
      await tab.type("/?night=3");
      await tab.click("button", "Two players");
      await tab.click("button", "Start over");
      await play(tab, "Wait for the hum");
      assert.equal(await textOf(tab, ".waiting"), "Waiting for the hum, until 2:00.");
      await tab.type(elsewhere);
      await backToCachedPage(tab);
      assert.equal(await stateOf(tab), "Two players 1:45 the hall 10");
      assert.equal(await textOf(tab, ".prompt, .waiting"), "Your move, parent");
      await play(tab, "Cat down");
      assert.equal(await stateOf(tab), "Two players 1:45 the hall 10");
      assert.equal(await textOf(tab, ".prompt"), "Your move, teenager");
    }
  },

  async "after Back the page makes the shift that it owes, and no wait for the teenager"(tab) {
    await tab.type("/?night=5");
    await tab.click("#wait-for-hum");
    await tab.type("/?night=4");
    const waits = async () => (await keptGames(tab))["game/5/teenager"].moves.filter((move) => move === "wait");
    const left = await waits();
    await sleep(1500);
    await backToCachedPage(tab);
    await settle(tab);
    assert.deepEqual(await waits(), left);
  },
});
