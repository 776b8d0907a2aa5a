// Steps and questions for scripts that play in several real tabs, one at a time.
import { Tab, origin, pause, send } from "./chromium.mjs";

export class GameTab extends Tab {
  static all = new Set();
  static inUse = null;

  // The keys that closed tabs wrote while the player was in another.
  static idleWrites = [];

  // The track is named as in "tea 1" or "tea 1 own".
  static async on(track) {
    const tab = await this.open();
    this.all.add(tab);
    this.inUse = tab;
    await tab.send("Page.enable");
    await tab.send("Page.addScriptToEvaluateOnNewDocument", { source: `(${noteIdleWrites})()` });
    const [level, number, mode] = track.split(" ");
    await tab.visit(`level=${level}&track=${number}${mode ? `&mode=${mode}` : ""}`);
    return tab;
  }

  // Leaves no tab open, and nothing saved.
  static async closeAll() {
    for (const tab of this.all) await tab.close();
    const blank = await Tab.open();
    await blank.send("Storage.clearDataForOrigin", { origin, storageTypes: "local_storage" });
    await send("Target.closeTarget", { targetId: blank.targetId });
  }

  async close() {
    GameTab.idleWrites.push(...(await this.run(() => JSON.parse(window.name || "[]"))));
    GameTab.all.delete(this);
    await send("Target.closeTarget", { targetId: this.targetId });
  }

  // A script can change tabs faster than a player, and faster than Chromium passes on a save.
  async use() {
    if (GameTab.inUse == this) return;
    const tabs = [...GameTab.all];
    const heldBy = tab => tab.run(() => [localStorage.progress, localStorage["own-progress"], localStorage.filler?.length].join());
    do await pause(50);
    while (new Set(await Promise.all(tabs.map(heldBy))).size > 1);
    await this.send("Page.bringToFront");
    GameTab.inUse = this;
  }

  async reload() {
    await this.use();

    // Then the old page can't be taken for the new one.
    await this.run(() => document.querySelectorAll(".lid").forEach(it => it.remove()));
    await this.visit(await this.run(() => location.search.slice(1)));
  }

  async press(...selectors) {
    await this.use();
    for (const selector of selectors) {
      await this.click(selector);
      await this.run(() => new Promise(requestAnimationFrame));
    }
  }

  write(post, height) {
    return this.press(selectorOf(post), `[aria-label="exactly ${height}"]`);
  }

  // Writes heights such as "4123 24", from the start of each lane.
  async writeAll(heights) {
    for (const [lane, row] of heights.split(" ").entries()) {
      for (const [column, height] of [...row].entries()) await this.write(`${"ABCD"[lane]}${column + 1}`, height);
    }
  }

  async drop(post, energy, crossed = "") {
    await this.press(selectorOf(post), `[aria-label="drop with ${energy}"]`);
    const asShown = await this.texts(".switch.crossed");
    for (const name of await this.texts(".switch")) {
      if (asShown.includes(name) != crossed.includes(name)) await this.press(`[aria-label="Cross switch ${name}"]`);
    }
    await this.press("#roll");
  }

  dismiss() {
    return this.press("[role=alert] button");
  }

  // Takes up every last character of the site's room.
  async fill() {
    await this.use();
    await this.run(() => {
      let filler = "";
      for (let size = 1 << 22; size >= 1; size >>= 1) {
        try {
          localStorage.setItem("filler", filler + "x".repeat(size));
          filler += "x".repeat(size);
        } catch {}
      }
    });
  }

  async makeRoom() {
    await this.use();
    await this.run(() => localStorage.removeItem("filler"));
  }

  // Leaves the tab with work that there was no room for, though there's room now.
  async waitWith(work) {
    await this.fill();
    await work();
    await this.dismiss();
    await this.makeRoom();
  }

  texts(selector) {
    return this.run(it => [...document.querySelectorAll(it)].map(found => found.textContent), selector);
  }

  // What's written on the plan, up to its last post that isn't blank.
  async plan() {
    return (await this.texts(".lid .height")).join(" ").replace(/[ ?]*$/, "");
  }

  // Each marble's post and energy, as in "B1 3, A3 5".
  async marbles() {
    const releases = await this.texts(".entry .release");
    return releases.map(it => it.match(/before (\w+) with (\d+)/).slice(1).join(" ")).join(", ");
  }

  async canUndo() {
    return (await this.texts(".tools button:enabled")).includes("Undo");
  }

  async showsFinish() {
    return (await this.texts(".finish")).length == 1;
  }

  async isMarked() {
    return (await this.texts(".track-number"))[0].includes("(solved)");
  }
}

// Runs in the page. A tab's name outlasts a reload.
function noteIdleWrites() {
  const setItem = Storage.prototype.setItem;
  Storage.prototype.setItem = function (key, text) {
    if (document.hidden) window.name = JSON.stringify([...JSON.parse(window.name || "[]"), key]);
    setItem.call(this, key, text);
  };
}

function selectorOf(post) {
  return `#post-${"ABCD".indexOf(post[0])}-${post[1] - 1}`;
}
