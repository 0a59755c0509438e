// What the claims about a follower mean. Nothing here is built into the server.
part of follower

pub spec fn Follower.is_true_to(self, track: Places, max_gap: Gap) -> Bool {
  opaque

  @reader.is_true_to(track, max_gap, @reached) and every each in @known.items() {
    guarantees.describes(each.stretch, track, max_gap, each.from)
  }
}

// Each look for a last reading has told the truth about the track.
pub spec fn looks_are_from(track: Places) -> Bool {
  every fetch_last(_, time, _) returned last { guarantees.is_looked_back_from(last, track, time) }
}

// How much it has read toward that time. One that's past it may have to start again.
pub spec fn Follower.work_done(self, time: Int) -> Int {
  if time < @reached { return 0 }
  @reader.work_done() + end_of_time - (@looked_back_to else end_of_time)
}

pub spec fn Follower.is_waiting_at(self, time: Int) -> Bool {
  @reached == time and @reader.is_used_up()
}
