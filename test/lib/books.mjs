// Books for the scripts to open, as the page saves them.
import { readFileSync } from "node:fs";

const golden = new URL("../../site/src/rules/golden/no_days.json", import.meta.url);

// The sample, with each block's design changed by `alter`.
export function sample(alter = design => design) {
  const revive = (key, value) => (key === "design" ? alter(value) : value);
  const days = [
    { name: "Forest", scenes: [2, 9, 1] },
    { name: "Studio", scenes: [6, 3, 4] },
    { name: "High country", scenes: [8, 7, 5] },
  ];
  return { ...JSON.parse(readFileSync(golden, "utf8"), revive), days };
}

// Scenes and blocks are numbered from 1. The blocks go on evenly through the story, and stay on.
export function film({ scenes, days, blocks }) {
  const ids = Array.from({ length: scenes }, (_, at) => at + 1);
  const story = ids.map(id => ({ id, number: `${id}`, title: "On the saddle", day: id, entries: [] }));
  const begun = sample().story.scenes.flatMap(scene => scene.entries).filter(([, entry]) => entry.begin);
  for (let at = 0; at < blocks; at++) {
    story[Math.floor((at * scenes) / blocks)].entries.push([at + 1, begun[at % begun.length][1]]);
  }

  const filmedOn = day => ids.filter((_, at) => Math.floor((at * days) / scenes) === day);
  const schedule = Array.from({ length: days }, (_, day) => ({ name: "", scenes: filmedOn(day) }));
  return { ...sample(), story: { scenes: story }, order: ids, days: schedule };
}

// The sample, with every name as long as its field allows, of wide letters and with no spaces.
export function wordy() {
  const word = length => "W".repeat(length);
  const book = sample(design => ({ ...design, name: word(40), detail: word(300) }));
  for (const scene of book.story.scenes) {
    Object.assign(scene, { number: word(7) + scene.id, title: word(80), day: 99_990 + scene.id });
  }

  for (const day of book.days) day.name = word(400); // Its field has no limit.
  return { ...book, creature: word(40), film: word(60) };
}
