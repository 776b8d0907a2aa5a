// The marble that's being set up at the chosen post, in Roll your own. The plan shows it in place
// of the chosen trial.
import ./game
import ./setup { Setup, Start, is_offered }
import ./track { Switch }
import ./trial { Launch }

data Draft { start: Start?, crossed: List<Switch> }

var marble: Draft? = none
pub live is_setting_up = game.can_roll and @marble is not none
pub live start = @marble?.start

// A draft begins with the switches as the plan shows them, so there's no setting that can't be
// seen.
pub live crossed: List<Switch> = if @is_setting_up {
  @marble?.crossed else []
} else {
  game.trial?.launch.crossed else []
}

// What Roll would roll.
pub live launch = drafted_launch()

fn drafted_launch() -> Launch? {
  chosen = try @start
  if not can_start(chosen) { return none }
  Setup { release: chosen.at(game.post), crossed: @crossed }.launch(game.track)
}

pub fn can_start(chosen: Start) -> Bool {
  game.can_roll and is_offered(chosen.at(game.post), game.id.level, game.track)
}

pub fn choose_start(chosen: Start) {
  if can_start(chosen) { @marble = Draft { start: chosen, crossed: @crossed } }
}

pub fn throw_switch(switch: Switch) {
  if not game.can_roll { return }
  others = @crossed.filter(it => it != switch)
  @marble = Draft {
    start: @start,
    crossed: if @crossed.has(switch) { others } else { others + [switch] },
  }
}

// A hint's marble has every switch straight.
pub fn set_up_drop(energy: Size) { @marble = Draft { start: Start.drop(energy), crossed: [] } }

pub fn put_away() { @marble = none }
