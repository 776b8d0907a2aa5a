#!/usr/bin/env node
// Checks that a tab keeps its work while others wait to save theirs. In Stet's page tests, a tab
// hears of a save only once it's over, but real tabs run side by side. So this drives Chromium.
import { equal } from "node:assert/strict";
import { finish, pause } from "./support/chromium.mjs";
import { GameTab } from "./support/player.mjs";

async function heightInNewTab() {
  const first = await GameTab.on("breakfast 1");
  await first.waitWith(() => first.write("A1", 4));
  const second = await GameTab.on("tea 1");
  await second.write("A1", 2);
  await pause(1000);
  equal(await second.plan(), "2");
  equal(await second.canUndo(), true);
  await second.close();
  await first.write("A2", 1);
  await first.reload();
  equal(await first.plan(), "4 1");
  equal(await (await GameTab.on("tea 1")).plan(), "2");
}

async function heightInNewTabWithOlderWork() {
  const older = await GameTab.on("breakfast 2");
  await older.write("A1", 3);
  await older.close();
  await heightInNewTab();
  equal(await (await GameTab.on("breakfast 2")).plan(), "3");
}

async function lastHeightInNewTab() {
  const first = await GameTab.on("tea 1");
  await first.writeAll("21453 4215");
  await first.visit("level=breakfast&track=1");
  await first.waitWith(() => first.write("A1", 4));
  const second = await GameTab.on("tea 1");
  await second.write("B5", 3);
  equal(await second.showsFinish(), true);
  await pause(1000);
  equal(await second.showsFinish(), true);
  await second.reload();
  equal(await second.plan(), "2 1 4 5 3 4 2 1 5 3");
  equal(await second.isMarked(), true);
}

// Does this work in a new tab while a marble waits in the first, which then saves and reloads.
async function whileMarbleWaits(track, work) {
  const first = await GameTab.on("breakfast 1 own");
  await first.waitWith(() => first.drop("B1", 3));
  const second = await GameTab.on(track);
  await work(second);
  await pause(1000);
  await second.close();
  await first.write("A2", 1);
  await first.reload();
  equal(await first.plan(), "? 1");
  return first;
}

async function heightInRollYourOwn() {
  const first = await whileMarbleWaits("tea 1 own", second => second.write("A1", 2));
  equal(await first.marbles(), "B1 3");
  equal(await (await GameTab.on("tea 1 own")).plan(), "2");
}

async function marbleOnTheSameTrack() {
  const first = await whileMarbleWaits("breakfast 1 own", second => second.drop("A3", 5));
  equal(await first.marbles(), "A3 5, B1 3");
}

async function twoTabsWaiting() {
  const one = await GameTab.on("breakfast 1");
  const two = await GameTab.on("breakfast 2");
  const tea = await GameTab.on("tea 1");
  await tea.write("A1", 2);
  await tea.fill();
  await one.write("A1", 4);
  await two.write("A1", 3);
  await two.makeRoom();
  for (const tab of [tea, one, two]) await tab.write("A2", 1);
  for (const tab of [one, two, tea]) await tab.reload();
  equal(await one.plan(), "4 1");
  equal(await two.plan(), "3 1");
  equal(await tea.plan(), "2 1");
}

// The first tab has left the track by the time that it saves the marble, and the second is on it.
async function finishedBetweenTabs() {
  const first = await GameTab.on("breakfast 1 own");
  const marbles = [["B1", 6, "P"], ["A2", 3, "P"], ["A3", 5], ["B1", 3], ["B4", 4]];
  for (const marble of marbles) await first.drop(...marble);
  await first.writeAll("4123 241");
  const second = await GameTab.on("breakfast 1 own");
  await first.fill();
  await first.drop("A3", 2);
  await first.press('[aria-label="Following track"]');
  await second.write("B4", 3);
  await first.makeRoom();
  await first.write("A1", 2);
  await second.reload();
  equal(await second.showsFinish(), true);
  equal(await second.isMarked(), true);
  await first.reload();
  equal(await first.plan(), "2");
}

const cases = [
  heightInNewTab,
  heightInNewTabWithOlderWork,
  lastHeightInNewTab,
  heightInRollYourOwn,
  marbleOnTheSameTrack,
  twoTabsWaiting,
  finishedBetweenTabs,
];

const faults = new Set();
for (const run of cases) {
  await run().catch(error => faults.add(`${run.name}: ${error.stack}`));
  await GameTab.closeAll();

  // Whether such a write costs any work is down to luck, so each one is a fault.
  for (const key of GameTab.idleWrites.splice(0)) faults.add(`${run.name}: a tab that wasn't in use wrote ${key}`);
}
finish(faults);
