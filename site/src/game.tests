// Two tabs take turns at random on two tracks, and are compared with a plain model after each step.
import random { Rng }
import test_tabs { BrowserTab, css, open_tab }
import ./advice { advice_for }
import ./names { post_name }
import ./playing { choose, plan_text, ticks, track_label }
import ./puzzle { Puzzle }

type Step = write | ask | hint | check | finish | undo | redo | start_over | other_track | reload

// What the browser should remember of a track.
data Sheet { puzzle: Puzzle, plan: Ranges, was_solved: Bool = false }

// What the card beside the plan has in it.
type Card = rule | hint | answer

// What one tab should remember by itself. `sheet` is 0 for track 1, and 1 for track 2.
data Desk {
  sheet: Size = 0,
  undos: List<Ranges> = [],
  redos: List<Ranges> = [],
  card: Card = :rule,
}

data Model { sheets: List<Sheet>, desks: List<Desk> }

fn sheet_for(id: PuzzleId) -> Sheet {
  set = set_puzzle(id)
  Sheet { puzzle: set, plan: Ranges.open(set.track) }
}

fn Sheet.is_right(self) -> Bool {
  @plan.lanes == @puzzle.answer.lanes.map(lane => lane.map(Range.exactly))
}

fn Sheet.answer_to_check(self) -> Text {
  if @plan == Ranges.open(@puzzle.track) { return "Nothing to check yet." }
  match @puzzle.track.posts().count(it => not @plan.at(it).has(@puzzle.answer.at(it))) {
    0 => "No mistakes so far."
    1 => "1 post has a mistake."
    count => "{count} posts have mistakes."
  }
}

// A tab keeps its Undo and its card until someone else changes the plan that they're about.
fn Model.save(edit self, who: Size, plan: Ranges) {
  edit sheet = @sheets[@desks[who].sheet]
  sheet.plan = plan
  if sheet.is_right() { sheet.was_solved = true }
  @desks[who].card = :rule
  if @desks[1 - who].sheet == @desks[who].sheet { @forget(1 - who) }
}

fn Model.forget(edit self, who: Size) { @desks[who] = Desk { sheet: @desks[who].sheet } }

fn Model.change(edit self, who: Size, plan: Ranges) {
  before = copy @sheets[@desks[who].sheet].plan
  if plan == before { return }
  @desks[who].undos.push(before)
  @desks[who].redos.clear()
  @save(who, plan)
}

fn Model.put(edit self, who: Size, place: Post, range: Range) {
  var plan = copy @sheets[@desks[who].sheet].plan
  plan.lanes[place.lane][place.column] = range
  @change(who, plan)
}

fn take_step(step: Step, tab: BrowserTab, who: Size, edit model: Model, edit rng: Rng) {
  sheet = copy model.sheets[model.desks[who].sheet]
  (posts, size) = (sheet.puzzle.track.posts(), sheet.puzzle.track.size)
  match step {
    :write => {
      (place, height) = (posts[rng.below(posts.size)], rng.between(1, size))
      choices: List<(Mark, List<Text>)> = [
        (:exactly(height), ["{height}"]),
        (:at_least(height), ["l", "{height}"]),
        (:at_most(height), ["m", "{height}"]),
        (:erase, ["backspace"]),
      ]

      (mark, keys) = choices[rng.below(choices.size)]
      choose(tab, post_name(place))
      for key in keys { tab.press(key) }
      model.put(who, place, marked(sheet.plan.at(place), mark, size))
    }
    :ask => if not sheet.is_right() {
      tab.click("Hint")
      model.desks[who].card = :hint
    }
    :check => {
      before = tab.stored(:local, "progress")
      tab.press("c")
      expect tab.stored(:local, "progress") == before
      if not sheet.is_right() { model.desks[who].card = :answer }
    }
    :hint => if next_hint(sheet.puzzle, sheet.plan) is some(given) {
      advice = advice_for(given, sheet.puzzle.trials, sheet.plan)
      tab.click("Hint")
      expect tab.texts(css(".advice")) == ["{advice.topic.title} {advice.text}"]
      if given is :step(next) {
        tab.click("Pencil it in")
        model.put(who, next.post, next.range)
      } else {
        tab.click("Rub it out")
        model.put(who, given.post(), Range { low: 1, high: size })
      }
    }
    :finish => for place in posts {
      height = sheet.puzzle.answer.at(place)
      if sheet.plan.at(place) == Range.exactly(height) { continue }
      choose(tab, post_name(place))
      tab.press("{height}")
      model.put(who, place, Range.exactly(height))
    }
    :undo => {
      tab.press("ctrl+z")
      plan = model.desks[who].undos.pop() else return
      model.desks[who].redos.push(sheet.plan)
      model.save(who, plan)
    }
    :redo => {
      tab.press("ctrl+shift+z")
      plan = model.desks[who].redos.pop() else return
      model.desks[who].undos.push(sheet.plan)
      model.save(who, plan)
    }
    :start_over => {
      tab.click("Start over")
      model.change(who, Ranges.open(sheet.puzzle.track))
    }
    :other_track => {
      other = 1 - model.desks[who].sheet
      tab.click(if other == 1 { "Following track" } else { "Previous track" })
      model.desks[who] = Desk { sheet: other }
    }
    :reload => {
      tab.reload()
      model.forget(who)
    }
  }
}

fn expect_shown(tab: BrowserTab, desk: Desk, sheet: Sheet) {
  blank = Range { low: 1, high: sheet.puzzle.track.size }
  lids = sheet.plan.lanes.flat_map(lane => lane.map(range => if range == blank {
    "."
  } else if range.is_fixed() {
    "{range.low}"
  } else {
    "{range.low}–{range.high}"
  }))

  expect plan_text(tab) == lids.join(" ")
  expect ticks(tab) == sheet.puzzle.trials.map(it => tick_of(judge(it, sheet.plan))).join("")
  expect tab.is_visible("That's the track!") == sheet.is_right()
  expect track_label(tab)
    == "Track {desk.sheet + 1}{if sheet.was_solved { " (solved)" } else { "" }}"
  expect tab.is_disabled("Undo") == desk.undos.is_empty()
  expect tab.is_disabled("Redo") == desk.redos.is_empty()
  expect tab.is_visible("A hint") == (desk.card == :hint)
  expect tab.texts(css(".finding")).join("")
    == if desk.card == :answer { sheet.answer_to_check() } else { "" }
}

table tick_of(verdict: Verdict) -> Str {
  :agrees    => "y"
  :disagrees => "n"
  :open      => "."
}

test "two tabs agree with a plain model, whatever is done in them" with test_tabs {
  set_time_limit(120s)
  (level, seed) = each((Level.breakfast, 1), (Level.tea, 2))
  var rng = random.new(seed)
  var model = Model {
    sheets: List.filled_by(2, index => sheet_for(PuzzleId { level, number: index + 1 })),
    desks: [Desk {}, Desk {}],
  }

  address = "/?level={level.name}&track=1"
  tabs = [open_tab(address), open_tab(address)]
  for tab in tabs { tab.set_frame_rate(1) }

  // Steps that are drawn one at a time seldom leave much to redo, so one turn does that on purpose.
  var turns = List<List<Step>>()
  for _ in 0..2 {
    for step in Step.all { turns.push([step]) }
    turns.append([[:write, :hint], [:hint, :undo], [:hint, :hint, :undo, :undo, :redo, :redo]])
  }

  turns.append([[:start_over, :write, :write, :check, :undo, :check, :redo], [:write, :check]])
  rng.shuffle(edit turns)
  for turn in turns {
    who = rng.below(2)
    for step in turn {
      take_step(step, tabs[who], who, edit model, edit rng)
      for index, desk in model.desks { expect_shown(tabs[index], desk, model.sheets[desk.sheet]) }
    }
  }
}
