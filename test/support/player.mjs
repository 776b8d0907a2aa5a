// Steps and questions for scripts that play in several real tabs, one at a time.
import { Tab, origin, pause, send } from "./chromium.mjs";

export class GameTab extends Tab {
  static all = new Set();
  static inUse = null;

  // The track is named as in "tea 1" or "tea 1 own".
  static async on(track) {
    const tab = await this.open();
    this.all.add(tab);
    this.inUse = tab;
    const [level, number, mode] = track.split(" ");
    await tab.visit(`level=${level}&track=${number}${mode ? `&mode=${mode}` : ""}`);
    return tab;
  }

  // Leaves no tab open, and nothing saved.
  static async closeAll() {
    for (const tab of this.all) await tab.close();
    const blank = await Tab.open();
    await blank.send("Storage.clearDataForOrigin", { origin, storageTypes: "local_storage" });
    await send("Target.closeTarget", { targetId: blank.targetId });
  }

  async close() {
    GameTab.all.delete(this);
    await send("Target.closeTarget", { targetId: this.targetId });
  }

  // A script can change tabs faster than a player, and faster than Chromium passes on a save.
  async use() {
    if (GameTab.inUse == this) return;
    const tabs = [...GameTab.all];
    const heldBy = tab => tab.run(() => [localStorage.progress, localStorage["own-progress"], localStorage.filler?.length].join());
    do await pause(50);
    while (new Set(await Promise.all(tabs.map(heldBy))).size > 1);
    await this.send("Page.bringToFront");
    GameTab.inUse = this;
  }

  async reload() {
    await this.use();
    const query = await this.run(() => location.search.slice(1));
    await this.send("Page.navigate", { url: "about:blank" });
    await this.visit(query);
  }

  async press(...selectors) {
    await this.use();
    for (const selector of selectors) {
      await this.click(selector);
      await this.run(() => new Promise(requestAnimationFrame));
    }
  }

  write(post, height) {
    return this.press(selectorOf(post), `[aria-label="exactly ${height}"]`);
  }

  drop(post, energy) {
    return this.press(selectorOf(post), `[aria-label="drop with ${energy}"]`, "#roll");
  }

  dismiss() {
    return this.press("[role=alert] button");
  }

  // Takes up every last character of the site's room.
  async fill() {
    await this.use();
    await this.run(() => {
      let filler = "";
      for (let size = 1 << 22; size >= 1; size >>= 1) {
        try {
          localStorage.setItem("filler", filler + "x".repeat(size));
          filler += "x".repeat(size);
        } catch {}
      }
    });
  }

  async makeRoom() {
    await this.use();
    await this.run(() => localStorage.removeItem("filler"));
  }

  // Leaves the tab with work that there was no room for, though there's room now.
  async waitWith(work) {
    await this.fill();
    await work();
    await this.dismiss();
    await this.makeRoom();
  }

  texts(selector) {
    return this.run(it => [...document.querySelectorAll(it)].map(found => found.textContent), selector);
  }

  // What's written on the plan, up to its last post that isn't blank.
  async plan() {
    return (await this.texts(".lid .height")).join(" ").replace(/[ ?]*$/, "");
  }

  // Each marble's post and energy, as in "B1 3, A3 5".
  async marbles() {
    const releases = await this.texts(".entry .release");
    return releases.map(it => it.match(/before (\w+) with (\d+)/).slice(1).join(" ")).join(", ");
  }

  async canUndo() {
    return (await this.texts(".tools button:enabled")).includes("Undo");
  }

  async showsFinish() {
    return (await this.texts(".finish")).length == 1;
  }

  async isMarked() {
    return (await this.texts(".track-number"))[0].includes("(solved)");
  }
}

function selectorOf(post) {
  return `#post-${"ABCD".indexOf(post[0])}-${post[1] - 1}`;
}
