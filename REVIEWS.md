# Reviews

## 2027-01-09, at 93dacfd

### What I tried

All of this was on the release build, in Chromium.

- About 12,000 random steps on some 50 tracks, over all levels and both modes, against a separately written solver. It compared every tick and cross, the finish, 2,700 answers from Check, and whether each hint should question a range. Nothing differed, no answer was left over, and Check changed neither the plan, the marbles, Undo nor the save.
- Odd addresses, Back to a page whose plan another tab had changed, Caps Lock, Enter held on a hint's button, a double click on Next track, and windows from 320 to 1,920 wide.
- Storage that's full, blocked, cut short, empty or deeply nested. With 3,000 Feast tracks saved, a key took under 0.6 s.

### Bugs

**1. After one failed save, a tab can stop saving for good, though there's room again, and say nothing.** It's rare, but it loses all the later work in that tab and mode.

1. With nothing saved, open Breakfast 1. Fill the site's local storage with other keys.
2. Write A1 = 4. The page says "Your changes couldn't be saved on this device." Press Dismiss, and remove the other keys.
3. In a second tab, open Tea 1, write A1 = 2, and close that tab.
4. In the first tab, finish Breakfast 1 (4 1 2 3 and 2 4 1 3). It's marked solved. Go to Breakfast 2, write A1 = 3, and reload.

- **The right answer:** what was written in step 4 is still there, or else the page warns that it isn't being saved. There was room for it, and the other tab touched neither track. The limit that README.md gives, and the ticket accepts, is only for work that there was no room to save.
- **What it did:** no warning showed after step 2. After the reload both tracks were blank, and Breakfast 1 was unsolved. Roll your own does the same, and also lost a marble that was rolled on Breakfast 2.

Without step 3, everything is kept. Without Dismiss, the warning stays up, and the work is still lost. saving.tests expects that much of a later marble on the same track, in "a marble that couldn't be saved stays in its tab".

### For the owner to decide

- **In Roll your own, Check can say "No mistakes so far." of a plan that can't be right.** README.md says that each post is judged by itself, and this follows from that. On Tea 1, flick off A1 with +1 and straight switches, and write A1 = 2 and A2 = 3. Cherry gets a cross, and Check finds no mistakes. It also finds none on Breakfast 1 with no marbles and a 1 on every post. Should it say that the heights can't all be right together?
- **Start over can lose a plan for good.** It doesn't ask, since Undo brings the plan back. But after Start over, Following track and Previous track, there's nothing to undo.
- **A pause changes what two keys write.** L and then 3 writes "at least 3" after 1.2 s, but exactly 3 after 1.7 s. A slow D and 3 writes a 3 on the plan, in place of choosing a drop. Undo mends both, but How to play doesn't mention the wait.
