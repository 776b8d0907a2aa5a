# Reviews

## 2027-01-09, at 93dacfd

### What I tried

All of this was on the release build, in Chromium.

- About 12,000 random steps on some 50 tracks, over all levels and both modes, against a separately written solver. It compared every tick and cross, the finish, 2,700 answers from Check, and whether each hint should question a range. Nothing differed, no answer was left over, and Check changed neither the plan, the marbles, Undo nor the save.
- Odd addresses, Back to a page whose plan another tab had changed, Caps Lock, Enter held on a hint's button, a double click on Next track, and windows from 320 to 1,920 wide.
- Storage that's full, blocked, cut short, empty or deeply nested. With 3,000 Feast tracks saved, a key took under 0.6 s.

### Bugs

**1. After one failed save, a tab can stop saving for good, though there's room again, and say nothing.** It's rare, but it loses all the later work in that tab and mode.

1. With nothing saved, open Breakfast 1. Fill the site's local storage with other keys.
2. Write A1 = 4. The page says "Your changes couldn't be saved on this device." Press Dismiss, and remove the other keys.
3. In a second tab, open Tea 1, write A1 = 2, and close that tab.
4. In the first tab, finish Breakfast 1 (4 1 2 3 and 2 4 1 3). It's marked solved. Go to Breakfast 2, write A1 = 3, and reload.

- **The right answer:** what was written in step 4 is still there, or else the page warns that it isn't being saved. There was room for it, and the other tab touched neither track. The limit that README.md gives, and the ticket accepts, is only for work that there was no room to save.
- **What it did:** no warning showed after step 2. After the reload both tracks were blank, and Breakfast 1 was unsolved. Roll your own does the same, and also lost a marble that was rolled on Breakfast 2.

Without step 3, everything is kept. Without Dismiss, the warning stays up, and the work is still lost. saving.tests expects that much of a later marble on the same track, in "a marble that couldn't be saved stays in its tab".

### For the owner to decide

- **In Roll your own, Check can say "No mistakes so far." of a plan that can't be right.** README.md says that each post is judged by itself, and this follows from that. On Tea 1, flick off A1 with +1 and straight switches, and write A1 = 2 and A2 = 3. Cherry gets a cross, and Check finds no mistakes. It also finds none on Breakfast 1 with no marbles and a 1 on every post. Should it say that the heights can't all be right together?
- **Start over can lose a plan for good.** It doesn't ask, since Undo brings the plan back. But after Start over, Following track and Previous track, there's nothing to undo.
- **A pause changes what two keys write.** L and then 3 writes "at least 3" after 1.2 s, but exactly 3 after 1.7 s. A slow D and 3 writes a 3 on the plan, in place of choosing a drop. Undo mends both, but How to play doesn't mention the wait.

## 2027-01-09, second review, at c520c93

No code has changed since the review above, so its bug and its questions are still open. I looked where it didn't.

### What I tried

All of this was on the release build, in Chromium. Touch and high contrast were emulated.

- 5,000 tracks as the page's JavaScript sets them: the first 600 and last 400 of each level. Every notebook was the same as native code's.
- Hints from start to finish on 101 tracks, over all levels and both modes. Every height and limit that the 4,100 hints stated was true, and every marble ended as the real heights say. On 349 tracks of Roll your own, hints alone finished over par on 258, so README.md's "usually" holds.
- 365 random Feast notebooks of up to 100 flicks, each with a random full plan. Check and Hint took at most 0.13 s.
- Two open tabs that rolled 84 marbles in quick turns, and then a reload. None was lost.
- Keys while How to play is open, and after the focused button is disabled. The number pad, digits that need Shift, and Ctrl or Alt held down.
- Touch, double taps on buttons that then move or go, short laptop windows, dark mode, high contrast, and serving from a subfolder.

### Bugs

I found no wrong answer and no new way to lose work. There's one small bug in how the page looks.

**1. In high contrast, the first line of the chosen notebook entry can't be read.**

1. Turn on forced colors, as a Windows contrast theme does. I used Chromium's emulation of `forced-colors: active`, with a light scheme and with a dark one.
2. Open Breakfast 1, and look at Cherry, which is chosen.

- **The right answer:** "Cherry dropped before B1 with 6, P crossed" is as readable as the other entries. It's the clue that the player is working on, and people turn this setting on because they need the contrast.
- **What it did:** the line is white on pale pink in the light scheme, and black on dark red in the dark one. Their contrasts are 1.2 and 1.3 to 1. It happens to whichever entry is chosen, so also to a hint's marble, and to one that has just been rolled in Roll your own. The entry's second line, and the entries that aren't chosen, can be read.

### For the owner to decide

- **A hint can spend a marble whose ending is already certain.** On Breakfast 1 in Roll your own, drop before A2 with 3 and P crossed, and then before A3 with 3. Take hints until one offers a marble. The plan has A2 and A3 both as 1–2, so A1 is at least 3. Yet the hint says "Drop a marble before A1 with 3. If it gets over, A1 is at most 2." That marble tells nothing, counts against par, and can't be taken back. At least 13 of 751 offers were like this, and in 4 of them the marbles already fixed every height. README.md allows it, since the hints have no step for such reasoning. Should a hint give the limit there, and save the marble?
- **Writing the same limit twice can widen a range.** On Breakfast 1, give A1 "at least 2" and then "at most 2", which makes it 2. Press "at most 2" again, and it's 1–2. So a double click on that button loses the lower limit. It follows from the rule that a limit replaces an exact height, and Undo mends it. Should a limit that's just been written do nothing the second time?
- **On a Russian keyboard layout, the letter keys that I tried do nothing, but the digits work.** So H gives no hint, and L and then 3 writes exactly 3, in place of "at least 3". The buttons still work. Should the keys go by their place on such a keyboard?
