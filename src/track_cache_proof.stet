// What the claims about a herd's cache mean. Nothing here is built into the server.
part of track_cache

// ## The tracks that are read

// The track that each version stands for.
pub spec data Tracks { by_version: SpecMap<Version, Places> }

pub spec fn Tracks.of(self, version: Version) -> Places { @by_version.get(version) else SpecMap() }

pub spec fn Tracks.at(self, roll: Roll, index: Int) -> Places {
  if roll.members.get(index) is some(member) { @of(member.version) } else { SpecMap() }
}

// All that has been read of a version was true of its track.
pub spec fn reads_are_from(tracks: Tracks) -> Bool {
  (every fetch(version, from, _) returned page {
    guarantees.is_page_of(page, tracks.of(version), from)
  })
    and every fetch_last(version, time, _) returned last {
      guarantees.is_looked_back_from(last, tracks.of(version), time)
    }
}

// ## What the cache holds

pub spec fn TrackCache.is_true_to(self, roll: Roll, tracks: Tracks) -> Bool {
  @animals.size == roll.members.size and every i in 0..@animals.size {
    @animals[i].is_true_to(tracks.at(roll, i), roll.criteria.max_gap)
  }
}

spec fn Animal.is_true_to(self, track: Places, max_gap: Gap) -> Bool {
  opaque

  @lead.is_true_to(track, max_gap)
    and @scout.is_true_to(track, max_gap)
    and @scouted.is_true_to(track)
}

// ## Why reading comes to an end

// How much has been read toward that time.
pub spec fn TrackCache.work_done(self, time: Int) -> Int {
  claim result <= 6 * @animals.size * end_of_time

  @animals.sum(animal => animal.work_done(time))
}

spec fn Animal.work_done(self, time: Int) -> Int { @lead.work_done(time) + @scout.work_done(time) }

// The animal has to read more before it can give that pair its next stretch.
pub spec fn TrackCache.is_waiting(self, index: Index, progress: Progress) -> Bool {
  @animals.get(index) is some(animal) and animal.is_waiting(progress)
}

spec fn Animal.is_waiting(self, progress: Progress) -> Bool {
  @follower(@role_for(progress)).is_waiting_at(progress.next)
}
