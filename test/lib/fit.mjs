// Whether a page fits the screen that it's on.
import assert from "node:assert/strict";

// A phone's `innerWidth` grows to hold a page that's too wide, and `clientWidth` doesn't.
export async function assertFits(tab, when) {
  const { page, screen } = await tab.run(() => {
    return { page: document.documentElement.scrollWidth, screen: document.documentElement.clientWidth };
  });
  assert.ok(page <= screen, `${when}, the page is ${page} px wide on a screen of ${screen}`);
}

// Goes a screenful at a time, so that every part is drawn, and has to fit at each.
export async function scrollToEnd(tab) {
  const scroll = () => {
    const before = scrollY;
    scrollBy(0, innerHeight);
    return scrollY > before;
  };

  while (await tab.run(scroll)) {
    await tab.drawn();
    await assertFits(tab, "while it's scrolled");
  }
}
