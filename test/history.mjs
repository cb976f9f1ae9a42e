#!/usr/bin/env node
// Wanders through games and the browser's history at random, in one tab that holds several pages.
import assert from "node:assert/strict";
import { run } from "./support/chromium.mjs";
import { chooseNight, keptGames, settle, textOf } from "./support/game.mjs";

const anotherSite = "data:text/html,Another site";

class Wanderer {
  // How each game has looked at a person's turn, by its key and its moves.
  seen = new Map();

  constructor(tab, seed) { Object.assign(this, { tab, seed }); }

  pick(options) {
    this.seed = (this.seed * 48271) % 2147483647;
    return options[this.seed % options.length];
  }

  // The key under which the game on show is kept, which is null on another site.
  key() {
    return this.tab.call(() => {
      const role = document.querySelector(".masthead [aria-pressed=true]")?.textContent;
      const night = new URLSearchParams(location.search).get("night");
      return role ? `game/${night}/${role === "Teenager" ? "teenager" : "both"}` : null;
    });
  }

  // The same kept moves always have to look the same, and none have to look like a fresh start.
  async expectKeptGameOnShow() {
    await settle(this.tab);
    const key = await this.key();
    if (!key) return;
    if (await textOf(this.tab, ".summary")) await this.tab.click("button", "Start over");
    this.kept = await keptGames(this.tab);
    const game = `${key} after [${this.kept[key]?.moves ?? []}]`;
    const picture = await this.tab.call(() => document.querySelector(".scene").ariaLabel);
    const look = `${picture} ${await textOf(this.tab, ".tonight h2, .level, .countdown, .prompt, .news")}`;
    assert.equal(look, this.seen.get(game) ?? look, `the page doesn't show ${game}`);
    this.seen.set(game, look);
  }

  // A move only ever adds to the kept game, and help is never forgotten.
  async move(selector) {
    const key = await this.key(), before = this.kept[key];
    const names = await this.tab.texts(`${selector}[aria-disabled=false] .name`);
    if (names.length === 0) return;
    await this.tab.click(".move .name", this.pick(names));
    const after = (await keptGames(this.tab))[key];
    if (!before || !after) return;
    assert.deepEqual(after.moves.slice(0, before.moves.length), before.moves);
    assert.equal(after.has_had_help, before.has_had_help);
  }

  // Travelling changes nothing that's kept, except that Hints on show help the game that comes back.
  async travel(distance) {
    if (!(await this.tab.travel(distance))) return;
    const key = await this.key();
    if (!key) return;
    const hasHints = await textOf(this.tab, ".toolbar [aria-pressed=true]");
    if (hasHints && this.kept[key]) this.kept[key].has_had_help = true;
    assert.deepEqual(await keptGames(this.tab), this.kept);
    assert.equal(await textOf(this.tab, ".waiting"), "");
  }

  async step() {
    const { tab } = this, night = this.pick([3, 3, 3, 5]);
    const comings = [() => this.travel(-1), () => this.travel(-1), () => this.travel(1), () => tab.type(`/?night=${night}`)];
    const goings = [() => tab.type(anotherSite), () => tab.type(`/?night=${night}#${this.seed}`)];
    const doings = [
      ...Array(4).fill(() => this.move(".move")),
      () => this.move("#wait-for-hum"),
      () => tab.click("button", this.pick(["Hints", "Take back", "Start over"])),
      () => tab.click("button", this.pick(["Teenager", "Two players", "Two players", "Two players"])),
      () => chooseNight(tab, night),
    ];
    await this.pick((await this.key()) ? [...comings, ...goings, ...doings] : comings)();
    await this.expectKeptGameOnShow();
  }
}

async function wander(tab, seed) {
  const wanderer = new Wanderer(tab, seed);
  await tab.type("/?night=3");
  await tab.click("button", "Two players");
  await wanderer.expectKeptGameOnShow();
  for (let count = 0; count < 50; count += 1) await wanderer.step();
  assert.ok(tab.restorations > 0, "no page came from the back/forward cache");
}

await run(Object.fromEntries([1, 2, 3].map((seed) => [
  `Back and Forward show the kept game, lose nothing and make no move, with seed ${seed}`,
  (tab) => wander(tab, seed),
])));
