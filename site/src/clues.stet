// All that a player has been told: the track, and how some marbles ended on it. The real heights
// aren't here, so nothing that's worked out from these can give them away.
import ./track { Heights, Track }
import ./trial { Trial, explains, stays_on }

pub type Clues { pub readonly track: Track, pub readonly trials: List<Trial> }
  claim @track.size > 0
  claim every trial in @trials { stays_on(trial.launch, @track) }

pub fn Clues.new(track: Track, trials: List<Trial>) -> Clues {
  require track.size > 0 and trials.all(trial => trial.launch.is_on(track))
  claim result.track == track and result.trials == trials

  Clues { track, trials }
}

// Whether these heights are a fitting track: one that keeps the lanes' rule, and makes every marble
// end as it did.
pub spec fn is_fitting_track(heights: Heights, clues: Clues) -> Bool {
  explains(heights, clues.track, clues.trials)
}
