#!/usr/bin/env node
// Three real tabs take turns at random while storage fills and is freed. What's saved and what's
// shown are compared with a plain model after each step. The argument is the seed.
import { deepEqual, equal } from "node:assert/strict";
import { finish } from "./support/chromium.mjs";
import { GameTab } from "./support/player.mjs";

const posts = ["A1", "A2", "A3", "A4", "B1", "B2", "B3", "B4"];
const tracks = ["breakfast 1", "breakfast 2", "breakfast 1 own", "breakfast 2 own"];
const blank = "????????";

let seed = Number(process.argv[2] ?? 1);
function draw(choices) {
  seed = (seed * 48271) % 2147483647;
  return choices[seed % choices.length];
}

// The model has what's saved of each track, and for each tab, the work that's waiting there.
const saved = new Map(tracks.map(track => [track, { plan: blank, marbles: [] }]));
const desks = [];

async function openDesk() {
  const track = draw(tracks);
  const waiting = new Map(tracks.map(it => [it, { plan: null, marbles: [] }]));
  return { tab: await GameTab.on(track), track, waiting };
}

function shownAt({ track, waiting }) {
  const [theirs, mine] = [saved.get(track), waiting.get(track)];
  return { plan: mine.plan ?? theirs.plan, marbles: [...new Set([...theirs.marbles, ...mine.marbles])].sort() };
}

// With no 4 a track is never solved, so marbles can always be rolled.
async function write(desk) {
  const [post, height] = [draw(posts), draw([1, 2, 3])];
  const before = shownAt(desk).plan;
  const after = [...before].with(posts.indexOf(post), height).join("");
  if (after != before) desk.waiting.get(desk.track).plan = after;
  await desk.tab.write(post, height);
}

async function roll(desk) {
  if (!desk.track.endsWith("own")) return write(desk);
  const [post, energy] = [draw(posts), draw([2, 3])];
  desk.waiting.get(desk.track).marbles.push(`${post} ${energy}`);
  await desk.tab.drop(post, energy);
}

async function changeTrack(desk) {
  const isFirst = desk.track.includes("1");
  desk.track = desk.track.replace(/\d/, isFirst ? "2" : "1");
  await desk.tab.press(`[aria-label="${isFirst ? "Following" : "Previous"} track"]`);
}

async function changeMode(desk) {
  desk.track = desk.track.endsWith("own") ? desk.track.replace(" own", "") : `${desk.track} own`;
  await desk.tab.press(".mode input");
}

async function heldBy(tab, track) {
  const [level, number, mode] = track.split(" ");
  const text = await tab.run(key => localStorage.getItem(key) ?? "{}", mode ? "own-progress" : "progress");
  const { plan, marbles } = JSON.parse(text).attempts?.[`${level}-${number}`] ?? {};
  return {
    plan: plan?.lanes.flat().map(({ low, high }) => (low == high ? low : "?")).join("") ?? blank,
    marbles: (marbles ?? []).map(({ release: { drop } }) => `${posts[drop[0].lane * 4 + drop[0].column]} ${drop[1]}`).sort(),
  };
}

// With room, all that the tab had waiting is now saved. With none, any part may have fitted.
async function expectSaved(desk, hasRoom) {
  for (const track of tracks) {
    const [held, kept, mine] = [await heldBy(desk.tab, track), saved.get(track), desk.waiting.get(track)];
    if (mine.plan != null && (hasRoom || mine.plan == held.plan)) {
      const replaced = mine.plan == kept.plan ? [desk] : desks;
      kept.plan = mine.plan;
      for (const { waiting } of replaced) waiting.get(track).plan = null;
    }

    const fitted = mine.marbles.filter(it => hasRoom || held.marbles.includes(it));
    kept.marbles = [...new Set([...kept.marbles, ...fitted])].sort();
    deepEqual(held, kept);
  }
}

async function expectShown(desk) {
  const { plan, marbles } = shownAt(desk);
  equal((await desk.tab.texts(".lid .height")).join(""), plan);
  if (desk.track.endsWith("own")) equal((await desk.tab.marbles()).split(", ").sort().join(), marbles.join());
}

async function takeTurns() {
  while (desks.length < 3) desks.push(await openDesk());
  for (const hasRoom of [false, true, false, true, false, true, false, true]) {
    await (hasRoom ? draw(desks).tab.makeRoom() : draw(desks).tab.fill());
    for (let turn = 0; turn < 8; turn++) {
      // Now and then a tab is closed, with whatever it had waiting, and a new one takes the turn.
      const at = draw([0, 1, 2]);
      if (turn == draw([0, 1, 2, 3])) {
        await desks[at].tab.close();
        desks[at] = await openDesk();
      }

      await desks[at].tab.use();
      await expectShown(desks[at]);
      await draw([write, write, roll, roll, changeTrack, changeMode])(desks[at]);
      await expectSaved(desks[at], hasRoom);
      await expectShown(desks[at]);
    }
  }
}

const faults = new Set();
await takeTurns().catch(error => faults.add(error.stack));
await GameTab.closeAll();
for (const key of GameTab.idleWrites) faults.add(`a tab that wasn't in use wrote ${key}`);
finish(faults);
