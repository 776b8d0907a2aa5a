// How a marble rolls, and the record of one that has.
import json { Json }
import ./track { Heights, Post, Switch, Track, height_of, is_stacked, other_switches_do_nothing }

// A marble is either dropped into a lane just before a post, with an energy that's known, or
// flicked off the top of a post, with that post's height and a push.
pub type Release = drop(before: Post, energy: Size) | flick(from: Post, push: Size)
pub Release is Json

// A marble is dropped from at most this far above the highest post, and no push is harder.
pub const headroom = 2

// The post that the marble is dropped before, or flicked off.
pub fn Release.post(self) -> Post {
  match self {
    :drop(post, _) | :flick(post, _) => post
  }
}

pub fn Release.first_post(self, crossed: [Switch]) -> Post {
  claim if self is :drop(before, _) { result == before }
  claim if self is :flick(from, _) { result == from.next(crossed) }

  match self {
    :drop(before, _) => before
    :flick(from, _) => from.next(crossed)
  }
}

pub fn Release.energy(self, heights: Heights) -> Int {
  match self {
    :drop(_, energy) => energy
    :flick(from, push) => heights.at(from) + push
  }
}

// A marble that's ready to go. Its route is every post that it would meet if none stopped it.
pub type Launch {
  pub readonly release: Release,
  pub readonly crossed: List<Switch>,
  pub readonly route: List<Post>,
}
  claim @route.size > 0 and @route[0] == @release.first_post(@crossed)
  claim every step in 1..@route.size { @route[step] == @route[step - 1].next(@crossed) }
  claim every step in 0..@route.size { @route[step].column == @route[0].column + step }

pub fn Launch.new(track: Track, release: Release, crossed: List<Switch>) -> Launch {
  require track.has(release.post()) and release.first_post(crossed).column < track.size
  require crossed.all(switch => track.switches.has(switch))
  claim result.release == release and result.crossed == crossed
  claim stays_on(result, track)

  var post = release.first_post(crossed)
  var route: List<Post> = [post]
  while post.column < track.size - 1 {
    invariant post == route[route.size - 1]

    post = post.next(crossed)
    route.push(post)
  }

  Launch { release, crossed, route }
}

// The marble starts on the track, crosses only switches that are there, and has a post of the track
// in every column from its first to the mug.
pub spec fn stays_on(launch: Launch, track: Track) -> Bool {
  track.has(launch.release.post())
    and (every switch in launch.crossed { track.switches.has(switch) })
    and (every post in launch.route { track.has(post) })
    and launch.route[launch.route.size - 1].column == track.size - 1
}

// A launch doesn't remember its track, so it may have been made for another.
pub fn Launch.is_on(self, track: Track) -> Bool {
  claim result == stays_on(self, track)

  track.has(@release.post())
    and @crossed.all(switch => track.switches.has(switch))
    and @route.all(post => track.has(post))
    and @route[@route.size - 1].column == track.size - 1
}

// The marble loses one unit at each post, and what's left then has to be at least the post's
// height. Steps count from 0, along the route.
pub spec fn can_clear(launch: Launch, step: Int, heights: Heights) -> Bool {
  height_of(launch.route[step], heights) <= energy_given(launch.release, heights) - (step + 1)
}

pub spec fn energy_given(release: Release, heights: Heights) -> Int {
  match release {
    :drop(_, energy) => energy
    :flick(from, push) => height_of(from, heights) + push
  }
}

// The marble clears this many posts, and turns back at the next one if there is one.
pub spec fn clears_exactly(launch: Launch, cleared: Int, heights: Heights) -> Bool {
  0 <= cleared <= launch.route.size
    and (every step in 0..cleared { can_clear(launch, step, heights) })
    and (cleared == launch.route.size or not can_clear(launch, cleared, heights))
}

// Returns how many posts the marble clears.
pub fn Launch.roll(self, heights: Heights) -> Size {
  claim clears_exactly(self, result, heights)

  // A marble never gets over a post as high as the energy that it started with.
  claim every post in @route[..result] {
    height_of(post, heights) < energy_given(@release, heights)
  }

  var energy = @release.energy(heights)
  for step, post in @route {
    energy -= 1
    if heights.at(post) > energy { return step }
  }

  @route.size
}

// What the child wrote down about one marble.
pub data Trial { launch: Launch, cleared: Size } where cleared <= launch.route.size

pub fn Trial.new(launch: Launch, heights: Heights) -> Trial {
  Trial { launch, cleared: launch.roll(heights) }
}

// This is none if the marble ran to the end of the track.
pub fn Trial.turning_place(self) -> Post? { @launch.route.get(@cleared) }

// The posts that the marble cleared, and then the one that stopped it.
pub fn Trial.posts_met(self) -> [Post] { @launch.route[..min(@cleared + 1, @launch.route.size)] }

// A switch that the marble never reached is set straight again, so that there's less to read.
pub fn Trial.tidied(self, track: Track, heights: Heights) -> Trial {
  claim result.launch.release == @launch.release
  claim clears_exactly(result.launch, result.cleared, heights)
  claim every switch: Switch {
    result.launch.crossed.has(switch) == (@launch.crossed.has(switch) and was_reached(switch, self))
  }

  // The marble still meets the same posts, and ends in the same way.
  claim if stays_on(@launch, track) and clears_exactly(@launch, @cleared, heights) {
    result.cleared == @cleared and result.posts_met() == @posts_met()
  }

  release = @launch.release
  rolled_to = if release is :drop(_, _) { @posts_met()[1..] } else { @posts_met() }
  crossed = @launch.crossed.filter(switch => rolled_to.any(post => switch.leads_to(post)))
  launch = Launch(track, release, crossed)
  prove if stays_on(@launch, track) {
    launch.route.size == @launch.route.size
      and every step in 0..@posts_met().size { launch.route[step] == @launch.route[step] }
  } by {
    routes_agree(track, self, launch, @posts_met().size - 1)
  }

  Trial(launch, heights)
}

proof fn routes_agree(track: Track, trial: Trial, tidy: Launch, last: Int) {
  require stays_on(trial.launch, track)
  require tidy.release == trial.launch.release and tidy.route.size == trial.launch.route.size
  require every switch: Switch {
    tidy.crossed.has(switch) == (trial.launch.crossed.has(switch) and was_reached(switch, trial))
  }

  require 0 <= last < trial.posts_met().size
  claim every step in 0..=last { tidy.route[step] == trial.launch.route[step] }

  if last > 0 { routes_agree(track, trial, tidy, last - 1) }

  if last > 0 or tidy.release is :flick(_, _) {
    from = if last > 0 { trial.launch.route[last - 1] } else { tidy.release.post() }
    other_switches_do_nothing(track, from, trial.launch.crossed, tidy.crossed)
  }
}

// The marble rolled through the switch's gap, in one of its two lanes.
pub spec fn was_reached(switch: Switch, trial: Trial) -> Bool {
  any step in 0..trial.posts_met().size {
    switch.leads_to(trial.launch.route[step]) and (step > 0 or trial.launch.release is :flick(_, _))
  }
}

// Whether these heights obey the lanes' rule, and would make every trial end as it did.
pub spec fn explains(heights: Heights, track: Track, trials: [Trial]) -> Bool {
  is_stacked(heights, track)
    and every trial in trials { clears_exactly(trial.launch, trial.cleared, heights) }
}
