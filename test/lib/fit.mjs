// Whether a page fits the screen that it's on.
import assert from "node:assert/strict";

// Runs in the page. A phone's `innerWidth` grows to hold a page that's too wide, and `clientWidth`
// doesn't.
function misfits() {
  const { scrollWidth, clientWidth } = document.documentElement;
  if (scrollWidth > clientWidth) return [`the page is ${scrollWidth} px wide on a screen of ${clientWidth}`];

  // A page would also fit if what's too wide were cut off, or were fixed in place.
  return [...document.querySelectorAll("body *:not(svg *, .chart-table *, .tray *)")]
    .filter(it => it.checkVisibility({ contentVisibilityAuto: true }))
    .flatMap(it => {
      const name = `<${it.localName} class="${it.getAttribute("class") ?? ""}">`;
      const { left, right, width } = it.getBoundingClientRect();
      if (width <= 1) return []; // It's only for a screen reader.
      if (left < -0.5 || right > clientWidth + 0.5) return [`${name} is off a screen of ${clientWidth}`];

      const { overflowX, contentVisibility } = getComputedStyle(it);
      const clips = overflowX !== "visible" || contentVisibility !== "visible";
      const mayScroll = it.matches(".chart-table, .tray, input, select");
      const isCut = clips && !mayScroll && it.scrollWidth > it.clientWidth;
      return isCut ? [`${name} cuts off what's in it, on a screen of ${clientWidth}`] : [];
    });
}

export async function assertFits(tab, when) {
  const found = await tab.run(misfits);
  assert.ok(found.length === 0, `${when}, ${[...new Set(found)].join(", and ")}`);
}

// Goes a screenful at a time, so that every part is drawn, and has to fit at each.
export async function scrollToEnd(tab) {
  const scroll = () => {
    const before = scrollY;
    scrollBy(0, innerHeight);
    return scrollY > before;
  };

  while (await tab.run(scroll)) {
    await tab.drawn();
    await assertFits(tab, "while it's scrolled");
  }
}
