// A marble that the player sets up in Roll your own, and the entry that it makes.
import json { Json }
import ./clues { Clues, is_fitting_track }
import ./level { Level }
import ./track { Heights, Post, Switch, Track, is_stacked }
import ./trial { Launch, Release, Trial, clears_exactly, headroom }

// This is all that's saved of a marble. How it ends is left to the real heights, so no saved text
// can make the notebook lie.
pub data Setup { release: Release, crossed: List<Switch> }
pub Setup is Json

pub fn Setup.of(launch: Launch) -> Setup {
  Setup { release: launch.release, crossed: launch.crossed }
}

// A release, apart from its post.
pub type Start = drop(energy: Size) | flick(push: Size)

pub fn Start.at(self, post: Post) -> Release {
  match self {
    :drop(energy) => :drop(post, energy)
    :flick(push) => :flick(post, push)
  }
}

pub fn is_offered(release: Release, level: Level, track: Track) -> Bool {
  claim result
    == (track.has(release.post()) and match release {
      :drop(_, energy) => 2 <= energy <= track.size + 2
      :flick(from, push) => level is :tea | :dinner | :feast
        and (push == 1 or push == 2)
        and from.column != track.size - 1
    })

  track.has(release.post()) and match release {
    :drop(_, energy) => 2 <= energy <= track.size + headroom
    :flick(from, push) =>
      level.flicks > 0 and 1 <= push <= headroom and from.column < track.size - 1
  }
}

pub fn Setup.is_allowed(self, level: Level, track: Track) -> Bool {
  is_offered(@release, level, track) and @crossed.all(switch => track.switches.has(switch))
}

// The switches are listed in the track's order, whatever order they were crossed in.
pub fn Setup.launch(self, track: Track) -> Launch {
  claim result.release == @release
  claim every switch in track.switches { result.crossed.has(switch) == @crossed.has(switch) }

  Launch(track, @release, track.switches.filter(switch => @crossed.has(switch)))
}

// Two marbles that differ only in switches that they didn't reach make the same entry.
pub fn Setup.entry(self, track: Track, heights: Heights) -> Trial {
  claim result.launch.release == @release
  claim clears_exactly(result.launch, result.cleared, heights)
  claim result.cleared == @launch(track).roll(heights)

  Trial(@launch(track), heights).tidied(track, heights)
}

// This is all that the rest of Roll your own gets to know about the real heights.
pub fn clues_from(marbles: [Setup], track: Track, heights: Heights) -> Clues {
  claim result.track == track and result.trials.size == marbles.size
  claim if is_stacked(heights, track) { is_fitting_track(heights, result) }

  Clues(track, marbles.map(marble => marble.entry(track, heights)))
}

// On two tracks where a marble ends alike, nothing in its entry tells them apart.
pub proof fn entry_tells_only_the_ending(
  marble: Setup,
  track: Track,
  one: Heights,
  other: Heights,
) {
  claim if marble.entry(track, one) returns first and marble.entry(track, other) returns second {
    if first.cleared == second.cleared { first == second }
  }
}
