#!/usr/bin/env node
// Checks that the built page can be read with forced colors on, in a light scheme and a dark one.
// Stet's page tests can't turn those on, so this drives Chromium itself.
import { Tab, finish, origin } from "./support/chromium.mjs";

const leastContrast = 4.5;

const tab = await Tab.open();

async function visit(query) {
  await tab.send("Storage.clearDataForOrigin", { origin, storageTypes: "local_storage" });
  await tab.visit(query);
}

// Waits for the page to be drawn, and skips to the end of any change of color.
function settle() {
  return tab.run(async () => {
    await new Promise(requestAnimationFrame);
    for (const change of document.getAnimations()) if (change instanceof CSSTransition) change.finish();
  });
}

async function click(selector) {
  await tab.click(selector);
  await settle();
}

// Runs in the page. Gives each piece of text in the element, and its contrast with what's behind it.
function contrastsIn(selector) {
  const canvas = new OffscreenCanvas(1, 1).getContext("2d", { willReadFrequently: true });
  const luminance = layers => {
    for (const color of layers) {
      canvas.fillStyle = color;
      canvas.fillRect(0, 0, 1, 1);
    }
    const [red, green, blue] = [...canvas.getImageData(0, 0, 1, 1).data]
      .map(byte => byte / 255)
      .map(part => (part <= 0.04045 ? part / 12.92 : ((part + 0.055) / 1.055) ** 2.4));
    return 0.2126 * red + 0.7152 * green + 0.0722 * blue + 0.05;
  };
  const backgrounds = it => (it ? [...backgrounds(it.parentElement), getComputedStyle(it).backgroundColor] : []);

  // Drawings keep their own colors, and a control that's disabled is meant to be faint.
  const exempt = "svg, .sr-only, :disabled, [aria-disabled=true]";
  const found = [];
  const texts = document.createTreeWalker(document.querySelector(selector), NodeFilter.SHOW_TEXT);
  while (texts.nextNode()) {
    const [text, element] = [texts.currentNode.data.trim(), texts.currentNode.parentElement];
    if (!text || !element.checkVisibility() || element.closest(exempt)) continue;
    const layers = backgrounds(element);
    const [back, front] = [luminance(layers), luminance([...layers, getComputedStyle(element).color])];
    found.push({ text, contrast: Math.max(back / front, front / back) });
  }
  return found;
}

const faults = new Set();

async function expectReadable(scheme, selector) {
  const found = await tab.run(contrastsIn, selector);
  if (found.length == 0) faults.add(`${scheme}: ${selector} has no words`);
  for (const { text, contrast } of found) {
    const figure = Math.floor(contrast * 100) / 100;
    if (!(figure >= leastContrast)) faults.add(`${scheme}: "${text}" has a contrast of ${figure}`);
  }
}

async function expectUnlike(scheme, selector, other, property) {
  const styleOf = (it, name) => getComputedStyle(document.querySelector(it))[name];
  if ((await tab.run(styleOf, selector, property)) == (await tab.run(styleOf, other, property))) {
    faults.add(`${scheme}: ${selector} looks like ${other}`);
  }
}

const chosen = ".entry[aria-pressed=true]";

async function checkNotebook(scheme) {
  await visit("level=breakfast&track=1");
  for (let index = 0; index < 6; index++) {
    await click(`#trial-${index}`);
    await expectReadable(scheme, chosen);
    await expectUnlike(scheme, chosen, ".entry[aria-pressed=false]", "backgroundColor");
  }

  await visit("level=breakfast&track=1&mode=own");
  for (const selector of ['[aria-label="drop with 6"]', "#roll"]) await click(selector);
  await expectReadable(scheme, chosen);
}

// Reads all of the page's words, with each color of marble, each lane's keys and each card on show.
async function checkWholePage(scheme) {
  const after = async (...selectors) => {
    for (const selector of selectors) {
      await click(selector);
      await expectReadable(scheme, "body");
    }
  };

  await visit("level=feast&track=1&mode=own");
  for (let lane = 0; lane < 4; lane++) {
    for (let column = 0; column < 6; column++) {
      await after(`#post-${lane}-${column}`, '[aria-label="drop with 6"]', "#roll");
    }
    await after('[aria-label="at least 2"]', '[aria-label="at most 5"]', '[aria-label="exactly 3"]');
  }

  await after(".coach header button", "#hint", ".masthead > button");
  await visit("level=breakfast&track=1");
  while (await tab.run(() => document.querySelector(".finish") == null)) await after("#hint", "#reply button");
}

try {
  for (const scheme of ["light", "dark"]) {
    const features = [{ name: "forced-colors", value: "active" }, { name: "prefers-color-scheme", value: scheme }];
    await tab.send("Emulation.setEmulatedMedia", { features });
    await checkNotebook(scheme);
    await checkWholePage(scheme);
  }
} catch (error) {
  faults.add(error.stack);
}

finish(faults);
