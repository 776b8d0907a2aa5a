import random
import ./deduce { deduce }
import ./fitting { any_trials, fitting_tracks, plan_of }
import ./level { Level, PuzzleId }
import ./puzzle { Puzzle }
import ./samples { guessed, post }
import ./setter { set_puzzle }
import ./setup { Setup, clues_from, is_offered }
import ./standing { standing_of }
import ./trial { Trial }

fn drop(before: Str, energy: Size) -> Setup {
  Setup { release: :drop(post(before), energy), crossed: [] }
}

test "a limit that only the lanes' rule shows isn't questioned, but one beyond it is" {
  puzzle = set_puzzle(PuzzleId { level: :feast, number: 1 })
  clues = clues_from([drop("D3", 4), drop("D5", 4)], puzzle.track, puzzle.answer)
  var plan = Ranges.open(puzzle.track)
  plan.set(post("D1"), Range { low: 4, high: 6 })
  expect next_own_hint(clues, plan) is some(:step(_))
  plan.set(post("D1"), Range { low: 5, high: 6 })
  expect next_own_hint(clues, plan) == Hint.erase(post("D1"), :shuts_out(4))
}

data Followed { erased: Size, marbles: Size }

// Takes every hint and rolls every marble that's offered.
fn follow_hints(
  puzzle: Puzzle,
  level: Level,
  take trials: List<Trial>,
  take plan: Ranges,
) -> Followed {
  var erased = Set<Post>()
  loop {
    clues = Clues(puzzle.track, trials)
    hint = next_own_hint(clues, plan)
    expect (hint is none) == (standing_of(plan, clues) == :solved)
    match hint else break {
      :erase(place, _) => {
        expect not erased.has(place)
        erased.add(place)
        plan.set(place, Range { low: 1, high: level.size })
      }
      :step(step) => plan.set(step.post, step.range)
      :limit(place, range) => {
        expect range.has(puzzle.answer.at(place))
        plan.set(place, range)
      }
      :drop(before, energy) => {
        setup = Setup { release: :drop(before, energy), crossed: [] }
        entry = setup.entry(puzzle.track, puzzle.answer)
        expect setup.is_allowed(level, puzzle.track) and not trials.has(entry)

        // The post would be narrowed by the other ending too.
        for cleared in 0..=1 {
          ending = Trial { launch: entry.launch, cleared }
          expect deduce(:met(Meeting { trial: 0, step: 0 }), [ending], plan)?.post == before
        }

        trials.push(entry)
      }
    }
  }

  expect plan == plan_of(puzzle.answer)
  Followed { erased: erased.size, marbles: trials.size }
}

test "hints alone finish a track from nothing, and erase no range on the way" {
  set_time_limit(120s)
  level = each(Level.all)
  puzzle = set_puzzle(PuzzleId { level, number: each(1, 2, 9999) })
  expect follow_hints(puzzle, level, [], Ranges.open(puzzle.track)).erased == 0
}

test "hints alone finish Feast 1 four under par" {
  puzzle = set_puzzle(PuzzleId { level: :feast, number: 1 })
  expect follow_hints(puzzle, :feast, [], Ranges.open(puzzle.track)).marbles
    == Level.feast.par() - 4
}

test "hints finish a track from any marbles and any plan, and erase no range twice" (
  id: PuzzleId,
  seed: u32,
  marbles: u8,
) {
  set_time_limit(120s)
  puzzle = set_puzzle(id)
  var rng = random.new(seed)
  trials = any_trials(puzzle, Int(marbles) % 30, edit rng)
  plan = if rng.chance(0.3) { plan_of(puzzle.answer) } else { guessed(puzzle.track, edit rng) }
  _ = follow_hints(puzzle, id.level, trials, plan)
}

test "once the steps run out, a marble is offered unless every fitting track agrees about it" (
  number: u8,
  seed: u32,
  marbles: u8,
) {
  set_time_limit(120s)
  puzzle = set_puzzle(PuzzleId { level: each(Level.breakfast, Level.tea), number: 1 + Int(number) })
  var rng = random.new(seed)
  clues = Clues(puzzle.track, any_trials(puzzle, Int(marbles) % 16, edit rng))
  tracks = fitting_tracks(clues)
  var plan = Ranges.open(puzzle.track)
  while next_own_hint(clues, plan) is some(hint) {
    if hint is :step(step) {
      plan.set(step.post, step.range)
      continue
    }

    // The marble in question reaches the first open post with the middle of its range left.
    place = plan.open_posts()[0]
    range = copy plan.at(place)
    left = (range.low + range.high) / 2
    cleared = tracks.count(it => it.at(place) <= left)
    if 0 < cleared < tracks.size {
      expect hint == :drop(place, left + 1)
      return
    }

    limit = if cleared == 0 {
      Range { ..range, low: left + 1 }
    } else {
      Range { ..range, high: left }
    }

    expect hint == :limit(place, limit)
    plan.set(place, limit)
  }
}
