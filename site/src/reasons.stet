// Lists the reasons to try. One that was left out could leave a player with no hint.
import ./dead_end { is_about, took_place }
import ./deduce { Meeting, Reason }
import ./track { Post, Track }
import ./trial { Trial }

// Every reason that could ever apply, with the plainest kinds first.
pub fn all_reasons(track: Track, trials: [Trial]) -> List<Reason> {
  claim every reason: Reason { result.has(reason) == is_about(reason, track, trials) }

  meetings = all_meetings(trials)
  var reasons = List<Reason>()
  for meeting in meetings { reasons.push(:met(meeting)) }
  for meeting in meetings { reasons.push(:flicked(meeting)) }
  add_places_for_heights(edit reasons, track)
  add_pairs_in_lanes(edit reasons, track)
  reasons
}

fn all_meetings(trials: [Trial]) -> List<Meeting> {
  claim every meeting: Meeting { result.has(meeting) == took_place(meeting, trials) }

  var meetings = List<Meeting>()
  for index, trial in trials {
    for step in 0..trial.posts_met().size {
      invariant every it: Meeting {
        meetings.has(it)
          == (took_place(it, trials)
            and (it.trial < index or (it.trial == index and it.step < step)))
      }

      meetings.push(Meeting { trial: index, step })
    }
  }

  meetings
}

fn add_places_for_heights(edit reasons: List<Reason>, track: Track) {
  claim every it: Reason {
    reasons.has(it)
      == ((old reasons).has(it) or (it is :only_place(_, _) and is_about(it, track, [])))
  }

  posts = track.posts()
  for index, post in posts {
    for below in 0..track.size {
      invariant every it: Reason {
        reasons.has(it)
          == ((old reasons).has(it)
            or (it is :only_place(place, height)
              and 1 <= height <= track.size
              and (posts[..index].has(place) or (place == post and height <= below))))
      }

      reasons.push(:only_place(post, below + 1))
    }
  }
}

fn add_pairs_in_lanes(edit reasons: List<Reason>, track: Track) {
  claim every it: Reason {
    reasons.has(it) == ((old reasons).has(it) or (it is :taken(_, _) and is_about(it, track, [])))
  }

  posts = track.posts()
  for index, post in posts {
    for column in 0..track.size {
      invariant every it: Reason {
        reasons.has(it)
          == ((old reasons).has(it)
            or (it is :taken(place, by)
              and track.has(by)
              and place.lane == by.lane
              and (posts[..index].has(place) or (place == post and by.column < column))))
      }

      reasons.push(:taken(post, Post { ..post, column }))
    }
  }
}
