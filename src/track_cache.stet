// Reads a herd's tracks, each of them once for all of its pairs.
//
// An animal has two followers. Its lead keeps pace with the herd. But a pair that has parted looks
// ahead, and if that's further than the lead can keep stretches for, the scout reads that part of
// the track for the pair alone. Where later uploads make that costly, the scout's pages are kept
// for the other pairs.
part track_cache_proof

import ./encounters { Progress }
import ./estimate { end_of_time, Gap, Stretch }
import ./follower { Follower }
import ./guarantees { Places }
import ./reader { fetch, fetch_last }
import ./reading { Second }
import ./roll { Index, Roll }
import ./state { LastReading, Page, Version }
import ./thin_pages { ThinPages }

// ## One animal

type Role = lead | scout

type Animal { lead: Follower, scout: Follower = Follower(1), scouted: ThinPages = ThinPages() }

fn Animal.follower(self, role: Role) -> edit Follower {
  match role {
    :lead => @lead
    :scout => @scout
  }
}

fn Animal.role_for(self, progress: Progress) -> Role {
  if @lead.is_outrun_by(progress) { :scout } else { :lead }
}

inline fn Animal.stretch_for(edit self, progress: Progress, max_gap: Gap) -> Stretch? {
  require not progress.is_finished()

  lead_had_reached = @lead.reached
  stretch = @follower(@role_for(progress)).stretch_at(progress.next, max_gap)

  // If the lead has gone back, the scouted pages make way for those that are nearer to it.
  if @lead.reached < lead_had_reached { @scouted = ThinPages() }
  stretch
}

// ## The whole herd

// The animals are in the order of the roll, which every call has to be given again.
pub type TrackCache {
  pub readonly page_size: Size,  // how many rows each read is expected to look at
  animals: List<Animal>,
} where page_size >= 1

pub fn TrackCache.new(roll: Roll, page_size: Size) -> TrackCache {
  require page_size >= 1
  claim result.page_size == page_size
  claim every tracks: Tracks { result.is_true_to(roll, tracks) }

  // A pair looks at most `max_parting` seconds ahead, and a stretch lasts at least one. To limit
  // its memory, a lead keeps no more stretches than a page has rows.
  max_stretches = min(roll.criteria.max_parting + 1, page_size)
  animals = List.filled_by(roll.members.size, _ => Animal { lead: Follower(max_stretches) })
  TrackCache { page_size, animals }
}

// Returns an animal's stretch at a pair's next second, or none if `read_more` has to come first.
// It's inline because every step calls it twice.
pub inline fn TrackCache.stretch_for(
  edit self,
  index: Index,
  progress: Progress,
  roll: Roll,
) -> Stretch? {
  require not progress.is_finished()
  claim @page_size == old @page_size
  claim @work_done(progress.next) >= (old self).work_done(progress.next)
  claim result is not none or @is_waiting(index, progress)
  claim every other: Index {
    if other != index and (old self).is_waiting(other, progress) { @is_waiting(other, progress) }
  }

  claim every tracks: Tracks {
    if (old self).is_true_to(roll, tracks) {
      @is_true_to(roll, tracks)
        and if result is some(stretch) {
          guarantees.describes(
            stretch,
            tracks.at(roll, index),
            roll.criteria.max_gap,
            progress.next,
          )
        }
    }
  }

  @animals[index].stretch_for(progress, roll.criteria.max_gap)
}

// Gets the animal nearer to a stretch that `stretch_for` didn't have. It may take several calls.
pub fn TrackCache.read_more<E>(
  edit self,
  index: Index,
  progress: Progress,
  roll: Roll,
  read_page: fn(Version, Second) -> Page fails E,
  read_last: fn(Version, Second) -> LastReading fails E,
) fails E {
  claim @page_size == old @page_size
  claim every tracks: Tracks {
    if succeeds and (old self).is_true_to(roll, tracks) and reads_are_from(tracks) {
      @is_true_to(roll, tracks)
    }
  }

  claim every tracks: Tracks {
    if succeeds and (old self).is_waiting(index, progress) and reads_are_from(tracks) {
      @work_done(progress.next) > (old self).work_done(progress.next)
    }
  }

  (version, max_gap) = (roll.members[index].version, roll.criteria.max_gap)
  edit animal = @animals[index]
  role = animal.role_for(progress)
  if role is :scout and animal.scout.can_borrow_from(animal.lead) {
    animal.scout.borrow_from(animal.lead)
  } else if animal.follower(role).find_start(version, max_gap, read_last) {
    @add_page(index, role, roll, read_page)
  }
}

fn TrackCache.add_page<E>(
  edit self,
  index: Index,
  role: Role,
  roll: Roll,
  read_page: fn(Version, Second) -> Page fails E,
) fails E {
  from = @animals[index].follower(role).page_wanted(roll.criteria.max_gap) else return
  if role is :lead { @animals[index].scouted.forget_before(from) }

  page = @animals[index].scouted.get(from) else {
    fetched = fetch(roll.members[index].version, from, read_page)
    if role is :scout {
      @animals[index].scouted.offer(from, fetched, @page_size, @may_keep_another_page(index))
    }

    fetched
  }

  @animals[index].follower(role).add(page)
}

// Each animal may keep one scouted page, and there are as many again for whichever needs them.
fn TrackCache.may_keep_another_page(self, index: Index) -> Bool {
  @animals[index].scouted.size() == 0
    or @animals.sum(animal => max(animal.scouted.size() - 1, 0)) < @animals.size
}
