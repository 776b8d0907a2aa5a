// Reads hints as a doubtful player would, over real tracks. Each figure has to be in the notebook
// or on the plan, the ending has to follow from those figures, and that has to be what's pencilled
// in. This shares no arithmetic with advice.stet or deduce.stet.
import random
import ./advice { Topic, advice_for }
import ./deduce { deduce }
import ./hints { Hint, Step, next_hint }
import ./level { Level, PuzzleId }
import ./marble { Marble }
import ./puzzle { Puzzle }
import ./ranges { Range, Ranges }
import ./reasons { all_reasons }
import ./samples { post, scribbled }
import ./setter { set_puzzle }
import ./track { Post }
import ./trial { Release }

type Sentence = drop | flick_to_post | post_to_flick | taken | only_place | mistake

type Sense = exactly | at_least | at_most

// As in "at most 3", or just "3".
data Figure { sense: Sense, number: Int }

// What the notebook says about the marble and the post in "Cherry cleared B2".
data Event { release: Release, post: Post, posts_paid_for: Int, is_cleared: Bool }

fn number(word: Str) -> Int { word.to_int() else panic("{word} isn't a number") }

fn around(text: Str, words: Str) -> (Str, Str) {
  (before, some(after)) = text.cut_text(words) else panic("`{text}` lacks `{words}`")
  (before, after)
}

fn read_figure(text: Str) -> Figure {
  match text.words().list() {
    ["at", "least", word] => Figure { sense: :at_least, number: number(word) }
    ["at", "most", word] => Figure { sense: :at_most, number: number(word) }
    else => Figure { sense: :exactly, number: number(text) }
  }
}

fn read_event(text: Str, topic: Topic, puzzle: Puzzle) -> Event {
  is_cleared = text.contains(" cleared ")
  (name, place) = around(text, if is_cleared { " cleared " } else { " was stopped by " })
  trial = puzzle.trials[Marble.all.find_where(it => it.title == name) else panic("who is {name}?")]
  step = trial.launch.route.find(post(place)) else panic("{name} didn't go by {place}")
  expect if is_cleared { step < trial.cleared } else { step == trial.cleared }
  expect topic.title == if is_cleared { "Cleared" } else { "Stopped" }
  Event { release: trial.launch.release, post: post(place), posts_paid_for: step + 1, is_cleared }
}

// Reads "A2 is at most 4", which has to be the plan's limit on the side that the argument needs.
fn read_premise(text: Str, place: Post, needed: Sense, plan: Ranges) -> Figure {
  (name, rest) = around(text, " is ")
  range = plan.at(place)
  figure = read_figure(rest)
  expect post(name) == place
  expect figure.sense == if range.low == range.high { :exactly } else { needed }
  expect figure.number == if needed == :at_most { range.high } else { range.low }
  figure
}

// Returns the ending's figure, once it's seen to be just what the hint writes.
fn read_ending(text: Str, step: Step, plan: Ranges) -> Figure {
  (name, rest) = around(text, " is ")
  (limit, remark) = around(rest, ".")
  (figure, before) = (read_figure(limit), plan.at(step.post))
  expect post(name) == step.post
  expect step.range.low == if figure.sense == :at_most { before.low } else { figure.number }
  expect step.range.high == if figure.sense == :at_least { before.high } else { figure.number }
  leaves_one = figure.sense != :exactly and step.range.low == step.range.high
  expect remark == if leaves_one { " That leaves only {step.range.low}." } else { "" }
  figure
}

// A post that's cleared is no higher than the energy left, and one that stops a marble is higher.
fn limit_from(event: Event, left: Int) -> Figure {
  if event.is_cleared {
    Figure { sense: :at_most, number: left }
  } else {
    Figure { sense: :at_least, number: left + 1 }
  }
}

fn proofread(hint: Hint, puzzle: Puzzle, plan: Ranges) -> Sentence {
  advice = advice_for(hint, puzzle.trials, plan)
  :step(step) = hint else {
    expect advice.topic == :mistake and advice.text.starts_with("Your plan has ")
    return read_mistake(advice.text, hint.post(), puzzle, plan)
  }

  (grounds, rest) = around(advice.text, ", so ")
  ending = read_ending(rest, step, plan)
  if grounds.starts_with("Lane ") {
    expect advice.topic == :lane
    return read_lane(grounds, ending, step.post, plan)
  }

  if grounds.cut_text(". After gaining ") is (premise, some(story)) {
    (push, after_push) = around(story, " from its flick off ")
    (from, after_post) = around(after_push, " and losing ")
    (loss, happening) = around(after_post, ", ")
    event = read_event(happening, advice.topic, puzzle)
    expect post(from) == step.post and event.release == :flick(step.post, number(push))
    expect number(loss) == event.posts_paid_for
    sense: Sense = if event.is_cleared { :at_least } else { :at_most }
    just_enough =
      read_premise(premise, event.post, sense, plan).number + number(loss) - number(push)
    expect ending
      == Figure { sense, number: if event.is_cleared { just_enough } else { just_enough - 1 } }
    return :post_to_flick
  }

  (premise, story) = grounds.cut_text(". Flicked off it, ")
  (happening, energy) = around(story else grounds, " with ")
  event = read_event(happening, advice.topic, puzzle)
  left = read_figure(around(energy, " left").0)
  expect event.post == step.post and ending == limit_from(event, left.number)
  match event.release {
    :drop(_, start) => {
      expect story is none
      expect left == Figure { sense: :exactly, number: start - event.posts_paid_for }
      :drop
    }
    :flick(from, push) => {
      height = read_premise(premise, from, ending.sense, plan)
      expect left == Figure { ..height, number: height.number + push - event.posts_paid_for }
      :flick_to_post
    }
  }
}

fn read_lane(grounds: Str, ending: Figure, place: Post, plan: Ranges) -> Sentence {
  (lane, rest) = around(grounds["Lane ".size..], " ")
  expect post("{lane}1").lane == place.lane
  if rest.strip_prefix("already has its ") is some(fact) {
    (word, name) = around(fact, " at ")
    (height, holder, before) = (number(word), post(name), plan.at(place))
    expect holder != place and holder.lane == place.lane
    expect plan.at(holder) == Range { low: height, high: height }
    expect (before.low == height and ending == Figure { sense: :at_least, number: height + 1 })
      or (before.high == height and ending == Figure { sense: :at_most, number: height - 1 })
    return :taken
  }

  expect ending.sense == :exactly
  expect rest == "needs a {ending.number}, and none of its other posts can be that"
  for column, range in plan.lanes[place.lane] {
    expect column == place.column or ending.number < range.low or ending.number > range.high
  }

  :only_place
}

fn read_mistake(text: Str, place: Post, puzzle: Puzzle, plan: Ranges) -> Sentence {
  (name, rest) = around(text["Your plan has ".size..], " as ")
  (low, high) = around(rest, ", and that isn't right.").0.cut_text(" to ")
  quoted = Range { low: number(low), high: number(high else low) }
  expect post(name) == place and quoted == plan.at(place)
  expect not quoted.has(puzzle.answer.at(place))
  :mistake
}

// Follows the hints to the end, and returns the kinds of sentence that they used.
fn follow_hints(puzzle: Puzzle, take plan: Ranges) -> List<Sentence> {
  blank = Range { low: 1, high: puzzle.track.size }
  var kinds = List<Sentence>()
  while next_hint(puzzle, plan) is some(hint) {
    kinds.push(proofread(hint, puzzle, plan))
    plan.set(hint.post(), if hint is :step(step) { step.range } else { blank })
  }

  expect puzzle.is_solved_on(plan)
  kinds
}

test "every hint on the way through a track says what's so, and what it pencils in" {
  level = each(Level.all)
  var kinds = List<Sentence>()
  for track_number in [1, 2, 3, 4, 77, 9999] {
    puzzle = set_puzzle(PuzzleId { level, number: track_number })
    var rng = random.new(track_number)
    kinds.append(follow_hints(puzzle, Ranges.open(puzzle.track)))
    kinds.append(follow_hints(puzzle, scribbled(puzzle, edit rng, mistakes: 2)))
  }

  // Each kind of sentence was read, apart from those about flicks on a level that has none.
  unread: List<Sentence> = if level.flicks == 0 { [:flick_to_post, :post_to_flick] } else { [] }
  expect Sentence.all.filter(kind => not kinds.has(kind)) == unread
}

test "so does any step that could be taken from any plan" (id: PuzzleId, seed: u32) {
  puzzle = set_puzzle(id)
  var rng = random.new(seed)
  plan = scribbled(puzzle, edit rng, mistakes: 0)
  for reason in all_reasons(puzzle.track, puzzle.trials) {
    found = deduce(reason, puzzle.trials, plan) else continue
    _ = proofread(:step(Step { post: found.post, range: found.range, reason }), puzzle, plan)
  }
}
