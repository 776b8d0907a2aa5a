# Marbles on the Kitchen Coaster

A logic puzzle. A child has built a branching marble track on stacks of cans, and kept a notebook of where each test marble turned back. From that, you work out the height of every post.

Choose a marble in the notebook to see its route. Choose a post on the plan, and write its height, or just that it's at least or at most some number. The side view runs the marble on what you've written, and the notebook ticks each trial that comes out as it really did. **Hint** gives the next step of the reasoning, or finds a mistake. **How to play** lists the keys.

There are five levels, from Breakfast (8 posts) to Feast (24), with 9,999 numbered tracks each. Plans are saved in the browser, and the address gives a friend the same track.

    stet run --watch    # serves it at http://127.0.0.1:8080
    stet test           # runs the tests, some of which need Chromium
    stet prove          # proves the claims
    stet release        # writes the site to site/dist

It's written in Stet, whose pages are experimental. It has been tried only in Chromium.

## The rules

- Each lane is a row of posts, and uses every height from 1 to its length once.
- A marble loses one unit of energy as it comes to a post. It turns back at the first post that's higher than what it has left, so an exact fit gets over. If none is, it runs into a mug.
- A crossed switch sends a marble into the neighboring lane. A trial lists its crossed switches, and the rest are straight.
- A marble is *dropped* just before a post with a given energy. From Tea onward it may instead be *flicked* off a post, with that post's height plus 1 or 2, which ties two unknown heights together.
- The setter keeps adding trials that tighten the remaining ranges until every height is fixed, and then removes any that its reasoning can do without.

The brief doesn't say what a release point is, or whether the unit is lost before the climb. Those were decided as above.

## What's proved

- **A marble rolls by the rule,** along whatever route it's given (trial.stet). Which way a switch sends it is only tested.
- **Every puzzle has exactly one answer.** The answer uses each height once per lane and makes every trial end as recorded, and no other heights do (puzzle.stet). Each track is checked for this as it's set, by the same range-tightening that the hints use. That the setter's tracks always pass the check is only tested.
- **A plan counts as solved** when it is that answer, and only then (puzzle.stet).
- **A tick or a cross is never premature.** It holds however the plan's ranges are filled in, and a full plan gets one or the other for every marble (run.stet).
- **A hint never rules out a post's real height.** If the plan has a mistake, the hint is about one, and it calls nothing else a mistake (hints.stet).
- **A mark keeps a post's range within the track's heights** (marks.stet).

## What's only tested

- That there's always a next hint, so that hints alone finish a plan, and the wording of each kind.
- That the setter leaves no spare trial, and that a number goes on meaning the same track. All 49,995 tracks were also set once by hand. None failed, and none had more trials than there are named marbles.
- All that the page draws and does: the notebook, the plan, the side view, where the rolling marble turns, the keys, Undo, saving, two tabs at once, and narrow screens.

## The code

It's all in site/src, with each file's tests and styles beside it.

| Part | Files |
|-|-|
| The rules | track, trial, ranges, deduce, puzzle, marks, run |
| Setting and hinting | level, setter, hints |
| Words | names, advice, commentary |
| Geometry | layout, stage, profile, ride |
| State | game, progress, commands |
| Views | app, picker, replay, side_view, backdrop, rolling, marble, plan, keypad, notebook, coach, finish, help |

Saved plans and addresses name a track only by its level and number, so a change to the setter's choices changes what they refer to.

The page uses Stet's look, icons, tabs, dialog, shortcuts and undo. It leaves three parts that might have fitted:

- extra/data_table, since the notebook is a list of buttons with nothing to sort, which becomes a sideways strip on a phone.
- widgets/range_slider, since with six heights at most, a key sets a limit in one press.
- widgets/toasts, since hints and verdicts have to stay while they're read.
