// Steps that wait for the page, for the scripts in test/.
import assert from "node:assert";
import { setTimeout as sleep } from "node:timers/promises";

async function until(condition, what) {
  const deadline = performance.now() + 15_000;
  while (!(await condition())) {
    assert(performance.now() < deadline, `gave up waiting for ${what}`);
    await sleep(20);
  }
}

export const shows = (tab, selector, text) => until(async () => (await tab.shown(selector)).includes(text), text);

// Presses each button once it's there.
export async function choose(tab, ...labels) {
  await tab.show();
  for (const label of labels) {
    const button = `[...document.querySelectorAll("button:enabled")].find(it => (it.ariaLabel ?? it.textContent) === "${label}")`;
    await until(() => tab.run(`${button}?.dispatchEvent(new MouseEvent("click", { bubbles: true })) !== undefined`), label);
  }
}
