// Puts a hint into words.
import ./dead_end { took_place }
import ./deduce { Meeting, energy_left }
import ./hints { Hint, Step }
import ./marble { marble_name }
import ./names { bound, lane_name, post_name, spoken }
import ./ranges { Range, Ranges }
import ./track { Heights }
import ./trial { Trial, can_clear, clears_exactly }

pub table Topic | title: Str {
  cleared       | "Cleared"
  stopped       | "Stopped"
  lane          | "Once per lane"
  mistake       | "Look again"
  limit         | "No need to roll"
  marble        | "Roll one"
}

pub data Advice { topic: Topic, text: Text }

pub fn advice_for(hint: Hint, trials: [Trial], plan: Ranges) -> Advice {
  claim (result.topic == :mistake) == (hint is :erase(_, _))

  (name, range) = (post_name(hint.post()), spoken(plan.at(hint.post())))
  match hint {
    :erase(_, fault) => Advice {
      topic: :mistake,
      text: match fault {
        :wrong => "Your plan has {name} as {range}, and that isn't right."
        :shuts_out(height) => "Your plan has {name} as {range}, but going by your marbles, {name} could still be {height}."
      },
    }
    :step(step) => explain_step(step, trials, plan)
    :limit(post, narrower) => Advice {
      topic: :limit,
      text: "On every track that fits your marbles, {name} is {limit_text(plan.at(post), narrower)}.",
    }
    :drop(_, energy) => Advice {
      topic: :marble,
      text: "Drop a marble before {name} with {energy}. If it gets over, {name} is at most {energy - 1}. If not, {name} is at least {energy}.",
    }
  }
}

fn explain_step(step: Step, trials: [Trial], plan: Ranges) -> Advice {
  // A hint is labeled Cleared or Stopped by what its marble really did at that post.
  claim every heights: Heights {
    if step.reason is :met(meeting) | :flicked(meeting) and took_place(meeting, trials) {
      trial = trials[meeting.trial]
      if clears_exactly(trial.launch, trial.cleared, heights) {
        result.topic
          == if can_clear(trial.launch, meeting.step, heights) { :cleared } else { :stopped }
      }
    }
  }

  claim (result.topic == :lane) == (step.reason is :taken(_, _) | :only_place(_, _))
  claim result.topic != :mistake

  (name, before) = (post_name(step.post), plan.at(step.post))
  lane = lane_name(step.post.lane)
  ending = "so {name} is {change_text(before, step.range)}"
  match step.reason {
    :met(meeting) => Advice {
      topic: topic_of(meeting, trials),
      text: "{at_post(meeting, trials, plan)}, {ending}",
    }
    :flicked(meeting) => Advice {
      topic: topic_of(meeting, trials),
      text: "{since_flick(meeting, trials, plan)}, {ending}",
    }
    :taken(_, by) => Advice {
      topic: :lane,
      text: "Lane {lane} already has its {plan.at(by).low} at {post_name(by)}, {ending}",
    }
    :only_place(_, height) => Advice {
      topic: :lane,
      text: "Lane {lane} needs a {height}, and none of its other posts can be that, so {name} is {height}.",
    }
  }
}

fn topic_of(meeting: Meeting, trials: [Trial]) -> Topic {
  if meeting.step < trials[meeting.trial].cleared { :cleared } else { :stopped }
}

fn limit_text(before: Range, after: Range) -> Text {
  if after.low > before.low { "at least {after.low}" } else { "at most {after.high}" }
}

fn change_text(before: Range, after: Range) -> Text {
  limit = limit_text(before, after)
  if after.is_fixed() { "{limit}. That leaves only {after.low}." } else { "{limit}." }
}

// As in "Cherry cleared B2 with 4 left".
fn at_post(meeting: Meeting, trials: [Trial], plan: Ranges) -> Text {
  release = trials[meeting.trial].launch.release
  is_cleared = topic_of(meeting, trials) == :cleared
  left = bound(energy_left(release, meeting.step, plan), is_upper: is_cleared)
  what_happened = "{marble_name(meeting.trial)} {event(meeting, trials)} with {left} left"
  :flick(from, _) = release else return what_happened
  "{post_name(from)} is {bound(plan.at(from), is_upper: is_cleared)}. Flicked off it, {what_happened}"
}

// As in "B2 is at least 3. After gaining 2 from its flick off A1 and losing 1, Cherry
// cleared B2".
fn since_flick(meeting: Meeting, trials: [Trial], plan: Ranges) -> Text {
  launch = trials[meeting.trial].launch
  :flick(from, push) = launch.release else panic("only a flick limits the post that it leaves")
  post = launch.route[meeting.step]
  height = bound(plan.at(post), is_upper: topic_of(meeting, trials) == :stopped)
  marble = marble_name(meeting.trial)
  budget = "gaining {push} from its flick off {post_name(from)} and losing {meeting.step + 1}"
  "{post_name(post)} is {height}. After {budget}, {marble} {event(meeting, trials)}"
}

fn event(meeting: Meeting, trials: [Trial]) -> Text {
  post = post_name(trials[meeting.trial].launch.route[meeting.step])
  if topic_of(meeting, trials) == :cleared { "cleared {post}" } else { "was stopped by {post}" }
}
