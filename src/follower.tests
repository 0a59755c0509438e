import bytes
import ./estimate { Leg }
import ./model { Move, Question }

pub fn stretches_kept(follower: Follower) -> Size { follower.known.size }

pub fn size_of_known() -> Int? {
  bytes.memory_size(Known { from: 0, stretch: Stretch { motion: none, until: 1 } })
}

type Few = Int where 1 <= it <= 4
type Early = Int where 0 <= it <= 80

test "a follower gives the right stretch for any second, in whatever order it's asked" (
  moves: [Move; 8],
  times: List<Early>,
  question: Question,
  max_stretches: Few,
) {
  (track, max_gap) = (model.track(moves), question.max_gap)
  var follower = Follower(max_stretches)
  for time in times {
    if follower.stretch_at(time, max_gap) is none {
      follower.add(Page { readings: copy track, next: none })
    }

    from = track.last_where(each => each.time <= time)
    to = track.first_where(each => each.time > time)
    expect follower.stretch_at(time, max_gap) == Leg { from, to }.stretch_at(time, max_gap)
    expect stretches_kept(follower) <= max_stretches
  }
}
