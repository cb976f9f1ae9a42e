// Plays and reads the page, as site/src/helpers.tests does for the page tests.

export const textOf = async (tab, selector) => (await tab.texts(selector)).join(" | ");

// Reads the role, the clock, the teenager's stair and the meter, as in "Teenager 2:45 stair 3 11".
export function stateOf(tab) {
  return tab.call(() => [
    document.querySelector(".masthead [aria-pressed=true]").textContent,
    document.querySelector("[aria-current=time] .time").textContent,
    document.querySelector(".scene").ariaLabel.match(/reached (.*?)\./)[1],
    document.querySelector(".level strong").textContent,
  ].join(" "));
}

// Waits until it's a person's move, or the night has ended.
export function settle(tab) {
  return tab.until(() => document.querySelector(".prompt")?.textContent.startsWith("Your move") ?? true);
}

// Presses each button in turn, and lets the page reply.
export async function play(tab, ...labels) {
  for (const label of labels) {
    await tab.click(".move .name", label);
    await settle(tab);
  }
}

export async function chooseNight(tab, number) {
  await tab.click("[aria-label=Nights]");
  await tab.click(`.night:nth-child(${number})`);
}

// The games that the browser keeps, under keys such as "game/1/both".
export function keptGames(tab) {
  return tab.call(() => Object.fromEntries(
    Object.entries(localStorage)
      .filter(([key]) => key.startsWith("game/"))
      .map(([key, entry]) => [key, JSON.parse(entry).game]),
  ));
}
