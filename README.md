# Marbles on the Kitchen Coaster

This is a logic puzzle that you play in a browser. A child has built a branching marble track on stacks of cans, and kept a notebook of where each test marble turned back. From that notebook, you work out the height of every post.

There are five levels, from Breakfast with 8 posts to Feast with 24, and each has 9,999 numbered tracks. Every track has just one answer, and you never need to guess.

## Starting the game

The game is written in Stet, whose pages are experimental, and it has been tried only in Chromium. Run this from the project's top, and open http://127.0.0.1:8080.

    stet run --watch

## Playing a track

The page has a notebook of marbles, a plan of the track from above, and a side view. Choose a marble in the notebook to see its route. Choose a post on the plan, and write its height, or just that it's at least or at most some number. The side view runs the marble on what you've written. **How to play** lists the keys.

Here are the first steps of Breakfast 1, which is at http://127.0.0.1:8080/?level=breakfast&track=1. Its two lanes, A and B, each use the heights 1 to 4.

1. Choose Lemon in the notebook. It was dropped before A2 with 3, and cleared A2 and B3. A marble loses 1 at each post, so it had 2 left at A2 and 1 left at B3.
2. Only a post that's 1 high can be cleared with 1 left. Choose B3 on the plan, and press 1 in the group "B3 is exactly".
3. Choose A2, and press 2 in the group "A2 is at most". Lemon gets a tick, since it now runs on your plan just as it really did.
4. Damson was dropped before A3 with 2, and turned back there with 1 left. Choose A3, and press 2 in the group "A3 is at least". Damson gets a tick too.
5. Press **Check**. It says "No mistakes so far."
6. Press **Hint**. It says "Cherry was stopped by A4 with 2 left, so A4 is at least 3." Press **Pencil it in** to write that.

Go on in the same way until every post has its height, and the page says "That's the track!"

## The rules

### The track

- Each lane is a row of posts, and uses every height from 1 to its length once.
- A marble loses one unit of energy as it comes to a post. It turns back at the first post that's higher than what it has left, so it gets over one that's just as high. If no post stops it, it runs into a mug.
- A crossed switch sends a marble into the neighboring lane. A marble's entry in the notebook, or *trial*, lists its crossed switches, and the rest are straight.
- A marble is *dropped* just before a post with a given energy. From Tea onward it may instead be *flicked* off a post, with that post's height plus 1 or 2, which ties two unknown heights together.
- The setter, which makes the puzzles, keeps adding trials that tighten the remaining ranges until every height is fixed. It then removes any that its reasoning can do without.

### The plan

- Each post has a *range* of heights, and "at least" and "at most" each write a *limit* on it. A limit replaces an exact height, so "at least 2" on a 3 gives 2 upward. On any other range it keeps the other end, unless the two would cross. Writing a limit twice can therefore widen a range: on 2–4, "at most 2" gives 2, and then 1–2.
- The side view and the ticks go by the ranges as they're written, and leave the lanes' rule to you.
- A marble has a tick when its trial comes out as it really did. It has a cross exactly when no way of filling in the ranges makes it do so, and it still rolls only as far as the plan decides.
- The sentence under the side view gives the reason for a cross, and the side view picks out the posts that it blames. It blames the first post that can't go as recorded. If each can by itself, it blames two that need different heights of the post that the marble was flicked off.
- Start over doesn't ask first, since Undo brings the plan back. Undo and Redo last until you change track or mode, you reload, or another tab changes that track's plan.
- A track that has been solved stays marked as solved, even if it's started over. A level opens at its first unsolved track.

### Hint and Check

**Hint** finds a mistake, or else gives the next step of the reasoning. **Check** says how many posts have a mistake, but not which.

- A post has a mistake when no height in its range can be right. With the child's notebook, that's a range that leaves out the post's real height. So a post counts once, a blank post never does, and on a blank plan there's nothing to check.
- A hint and Check's answer take each other's place. Either one goes away when the plan, the track or the mode changes, or when a marble is rolled, even if it's a repeat. A new plan or a new marble for that track from another tab takes it away too.
- After Hint or Check, the page scrolls only if the words, or a hint's button, are out of view.
- Check changes nothing else, and nothing about it is saved. It's disabled while the finish shows.

### Keys and colors

- L and M, and D and F in Roll your own, wait for their number however long it takes, and their group of buttons is outlined meanwhile. A click or any other key ends the wait, and does what it usually does. Shift by itself, holding the letter down and scrolling don't end it. F waits even on a level with no flicks, where there's no group to outline, so that its number isn't written on the plan.
- A key that's held counts once, unless it moves, changes marble, undoes or redoes.
- The letter keys need a Latin keyboard layout.
- With forced colors on, the chosen notebook entry and the pressed keys take the system's highlight colors, whatever the marble or the lane.

## Roll your own

Every track has a second mode, **Roll your own**, with the same heights and switches but an empty notebook. There you choose the marbles, and try to fix every height with as few as you can. Par is 6, 14, 9, 19 and 25 marbles, from Breakfast to Feast.

The page tells you nothing about the real heights except how your marbles ended. A *fitting track* is any set of heights that keeps the lanes' rule and makes all of your marbles end as they did.

- A marble starts at the chosen post. A drop's energy is from 2 to the lane's length plus 2. From Tea onward it may instead be flicked with +1 or +2, off any post but a lane's last.
- A marble that's being set up begins with the switches as the plan shows them, and its dashed route takes the place of the chosen marble's. Choosing an entry puts it away. Roll does nothing until a route shows.
- Its entry joins the end of the notebook, lists only the crossed switches that it reached, and is chosen. One that would only repeat an entry isn't counted, and that entry is chosen.
- There's no limit on marbles. After the 24th, names come round again, as in "Cherry 2".
- Nothing takes a marble back. Undo, Redo and Start over change only the plan.
- A plan is solved exactly when it's the only fitting track, so a roll can finish a full plan. That marble then stays chosen, and the others don't run in turn. If a plan is one of several fitting tracks, the page says that others fit too. No marble can be rolled while the finish shows.
- Each mode has its own plan and solved mark for a track, and changing mode keeps the track. In this mode, a level opens at its first track that's solved in neither.

Hint and Check go by your marbles alone, or they would give the real heights away.

- Hint first questions a range that shuts out a height that its post has on some fitting track, and takes the first such post and its lowest such height. Otherwise it gives a step of the reasoning. If there's none, it offers to set up a plain drop that will let a range be narrowed, however it ends. If that marble would get over its post on every fitting track, or on none, it gives that limit instead, to pencil in.
- Hints alone usually finish over par, but not always. They finish Feast 1 four under.
- To Check, a post has a mistake when no fitting track gives it a height in its range. So a guess that could still be right isn't one, though Hint may question it.
- Check counts each post by itself, so two guesses that can't both be right, such as two 4s in a lane, aren't counted while either could be. If no post has a mistake, but no fitting track is within all the ranges, it says "No one post is to blame, but your plan can't be right as a whole." That happens only in this mode.

## Saving and sharing

Your plans, marbles and solved marks are saved in the browser as you play, and so are the last track and mode that you played. A browser that's killed may lose its last minute of saves.

The address gives a friend the same track in the same mode, as in `?level=tea&track=1&mode=own`.

Tabs share all that's saved. If two tabs roll at the same instant, both marbles are kept, but one moves down a place and takes the next name. Putting back a marble that was written over is the one save that a tab makes by itself.

### When there's no room to save

The page says so, and the work waits in its tab. Only that work can be lost, as by a reload.

- Once there's room, your next write, roll or change of track or mode in that same tab saves it all, and so do Undo, Redo and Start over. Until then a reload still loses it. Making room doesn't save it, and neither does anything done in another tab, since a tab that saved by itself could write over what you're doing there.
- A change that there's room for is saved even while earlier work is waiting.
- What other tabs have saved meanwhile is kept, and shows in the waiting tab too. A marble that was waiting goes after theirs. If one tab's marble and another's plan finish a track together, it's marked as solved when the waiting one is saved.
- A plan that another tab has saved for the same track replaces the plan that was waiting. The waiting tab tells this by comparing plans. So if it's asleep while another tab changes that plan and then changes it back, the waiting plan isn't replaced.
- The warning goes once its tab has saved everything. If it's dismissed, it stays away for as long as there's still no room.

### When a save is damaged

Each mode's progress is one text in the browser's local storage, under `progress` for the child's notebook and `own-progress` for Roll your own. These rules go for each text by itself, so a damaged entry costs only that track in that mode, with its marbles.

- A track whose saved entry can't be read opens blank, and every other plan and solved mark stays, even if the text is no longer JSON. The track's own solved mark stays too, if that can still be read. An unreadable note of the last track played costs only that note.
- A plan whose posts or heights aren't its track's counts as unreadable. So does a marble that couldn't have been rolled on it, and an entry for a track that this version doesn't have.
- Whenever something saved can't be read, the page says so in one line, in every tab, until it's dismissed. Then it doesn't return for the same damage.
- Before a damaged text is saved over, it's copied whole to `progress.unread` or `own-progress.unread`. Later ones go to `progress.unread.2` and so on. If there's room to save but not for that copy, as with thousands of plans, new work is saved without it.
- Damage that still reads as a good save, such as a 2 changed to a 3, isn't noticed. Only how a marble was set up is saved, so such damage may turn it into another marble, but never gives it a false ending.
- If damage gives one entry the name of another on the same level, nothing tells which is which. The first one's plan is used, the line shows, and the copy has both.

## What's proved

The proofs cover how each answer is worked out, whenever the page gets as far as an answer. They don't cover how the page asks for it, words it or draws it. That's only tested.

These hold in both modes.

- **A marble rolls by the rule** (trial.stet). A crossed switch sends it into that switch's other lane, and nothing else makes it change lanes (track.stet). Its route stays on the track and runs to the end.
- **A marble has a cross exactly when its trial can't come out right,** however the plan's ranges are filled in, even with a height repeated in a lane. It has a tick exactly when every way of filling them in agrees with the trial. It waits only at a post that could go either way, so a full plan gets a tick or a cross for every marble (run.stet).
- **The reason that's found for a cross is true.** It's the first post that can't go as recorded. If there's none, it's two posts that need different heights of the one that the marble was flicked off (clash.stet).
- **A hint is Cleared or Stopped by what its marble really did** at the post that it met. For a flick, that may not be the post that's narrowed (advice.stet).
- **A height or a limit is written as you gave it,** and stays within the track's heights. A true one never spoils a range that was right. A height counts as repeated exactly when another post in its lane has it (marks.stet).
- **Check says "No mistakes so far." only if the whole plan could be right,** going by the notebook (mistakes.stet).
- **Check never hangs, and never counts a blank post or more posts than are really wrong.** It has nothing to check exactly when the plan is blank (mistakes.stet).

These hold with the child's notebook.

- **Every puzzle has exactly one answer.** It uses each height once per lane and makes every trial end as recorded, and no other heights do. This is checked as each track is set, and it's the check that's proved right (puzzle.stet).
- **A plan is solved exactly when it's that answer** (puzzle.stet).
- **You never need to guess.** Every unsolved plan gets a hint, and working one out never hangs or crashes. If the plan has a mistake, the hint offers to erase one, and it calls nothing else a mistake. Otherwise it narrows a range by one step of the reasoning, and never rules out the real height (hints.stet).
- **Check counts every post whose range leaves out its real height** (mistakes.stet).

These hold in Roll your own.

- **The drops and flicks on offer are those above, and a marble ends as the real heights decide.** Its entry gives away nothing about them but that ending (setup.stet). It's only tested that the notebook has each marble that you rolled, in order, with just the switches that it reached.
- **A plan is solved exactly when it's the only fitting track,** so a solved plan has the real heights. It's one of several exactly when it's a fitting track and there's another (standing.stet).
- **Every unsolved plan gets a hint,** and working one out never hangs (own_hints.stet). The hint questions a range exactly when one shuts out a fitting track, and names the first such post and its lowest such height. A step or a limit narrows a range, and shuts out no fitting track. A limit or a marble is offered only when there's no step. That a whole run of hints reaches the finish is only tested, and so is which limit or marble is chosen.
- **A hint never offers a marble whose result at its post is already certain** (own_hints.stet). It gets over on some fitting track and not on another. It's never a repeat, and either ending lets its post's range be narrowed.
- **Check counts exactly the posts whose range is wrong on every fitting track** (mistakes.stet). If there are none, it says that no one post is to blame exactly when no fitting track is within all the ranges.
- Hint, Check and judging a plan are given only the track and your notebook. That nothing else on the page shows the real heights is only tested.

These hold for saving and addresses.

- **Recording one track's plan or marble leaves every other track as it was.** It never leaves a track without its plan, loses or changes a marble, or makes a solved track unsolved (progress.stet).
- **Adding the work that there was no room for loses nothing that another tab has saved.** It brings in every marble and solved mark that was waiting, and each such plan unless another has been saved for its track. Marking the tracks that this finishes changes nothing else. Which ones it marks is only tested (progress.stet).
- **On hearing from another tab, a tab saves nothing, except by the step that puts back its own marbles** (saving.stet). It's only tested that this step writes only when a marble has been written over, and never in a tab that's waiting to save that mode.
- **Whatever the saved text says, no track opens with a plan whose posts or heights aren't that track's,** or with a marble that isn't allowed on it (progress.stet).
- **A level opens at its first unsolved track,** or in Roll your own, its first that's solved in neither mode (progress.stet).
- **A level's name and a track's number, as they go in an address, read back as the same track** (level.stet).
- **The page's usual steps for saving a plan or a new marble run only after it has looked for other tabs' saves** (app.stet). So does the step that saves waiting work. Check neither looks for those saves nor uses the usual steps for saving (game.stet).

Nothing is proved about the browser's storage itself. So it's only tested that your work gets there and back, that one tab doesn't write over another's, that the page knows which work is waiting and saves it once there's room, and that damage costs only its own part. It's also only tested that Check leaves what's saved, Undo, and the chosen post and marble as they were.

## What's checked at run time

- Each track is solved from nothing as it's set, by the reasoning that the hints use, and only one that passes becomes a puzzle. The proofs above hold for all that pass. If one didn't, the setter would panic.
- Each marble that the setter tries has to start on the track, and cross only its switches.

## What's only tested

- **All 49,995 tracks are set** by test/every_track.stet. Each passes the setter's check, has no spare trial and no more trials than there are marble names, and has the same heights, switches and trials as when it was published. That's as native code. What the page's JavaScript sets is pinned for the first track of each level.
- **A hint's sentence says what's so.** Over real tracks, proofreading.tests reads each figure back against the notebook and the plan, and checks that the ending follows and is what gets pencilled in.
- **A hint is the first step of an argument that fixes a post,** and the hint or Check's answer on show is never left over from another plan or notebook.
- **Roll your own works from end to end.** search.tests, standing.tests, mistakes.tests and own_hints.tests compare it with listing every fitting track. own_hints.tests also follows the hints to the finish from drawn marbles and plans. saving.tests has tabs that sleep through a roll, or write over one.
- **Damage costs only the part that it's in.** progress.tests puts ten kinds of slip at every place in a save, cuts it short at every place, and replaces drawn stretches with drawn text. damage.tests covers the line and the copies.
- **The side view's sentence goes with the notebook's tick,** and the posts that are picked out are those that it blames. commentary.tests compares a waiting marble's reason with those that trying every height finds.
- **The page can be read in high contrast.** test/high_contrast.mjs tries Chromium's light and dark emulations. Words outside the drawings and disabled controls have a contrast of at least 4.5 to 1, with each of the 24 marbles chosen.
- **The page draws and does what the rules say.** The tests cover the example above, the notebook, the plan, the side view, where the rolling marble turns, the keys, Undo, saving, scrolling, and screens from 320 pixels wide. In game.tests, two tabs take turns at random and are compared with a plain model. In saving.tests, a tab that missed a save is compared with one that heard it. In no_room.tests, two tabs take turns at random while storage fills and is freed, and what's saved is checked after each step.
- **Tabs keep their work when they run side by side in Chromium, with storage that's really full.** In test/tabs.mjs, work is done in one tab while others wait to save. In test/tabs_at_random.mjs, three tabs take turns and are compared with a plain model. Both fail if a tab that isn't in use writes anything.

Speed was measured by hand, in Chromium on a desktop. On Feast with 100 marbles, Roll, Hint and writing a height each took under 50 ms. So they did on the hardest notebooks that a search for slow ones found. Check took under 40 ms, on the slowest plans and notebooks that such a search found. With 3,000 Feast tracks saved and no room for more, writing a height took 0.2 s. No bound on the time is proved.

## The code

These commands check and build it.

    stet test            # runs the tests, some of which need Chromium
    stet test --scripts  # also sets every track, and checks high contrast and real tabs, in about a minute more
    slow/tabs.sh         # repeats the checks of real tabs ten times
    stet prove           # proves the claims
    stet release         # writes the site to site/dist

The code is all in site/src, with each file's tests and styles beside it. The styles that several views share are in site/style.css. The page uses Stet's look, icons, tabs, dialog, shortcuts and undo.

| Part | Files |
|-|-|
| The rules | track, trial, ranges, deduce, reasons, dead_end, puzzle, marks, run, clash |
| Setting, hinting and checking | level, setter, hints, mistakes |
| Roll your own's rules | setup, clues, ties, orders, search, standing, own_hints |
| Words | names, advice, commentary |
| Geometry | layout, stage, profile, ride |
| The game in progress, and its keys | game, draft, commands |
| Saving | saving, progress, scraps |
| Views | app, picker, replay, side_view, backdrop, rolling, marble, plan, keypad, launcher, notebook, coach, finish, help, damage |
| Tests with no file of code beside them | address, check, example, modes, no_room, proofreading, series |
| What the tests share | playing, samples, fitting |

Some spec functions and slow models look like copies of the code that they check. Keep them separate, since one slip would otherwise change both. That goes for `is_valid_plan` beside `is_plan_of`, dead_end.stet, fitting.tests, proofreading.tests, and the models in game.tests, no_room.tests and test/tabs_at_random.mjs.

Saved plans and addresses name a track only by its level and number, so a change to the setter's choices changes what they refer to. test/every_track.stet fails if that happens.
