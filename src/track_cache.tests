// The cache is tested through whole searches, in herd.tests.
import ./follower { stretches_kept }

pub fn most_stretches_kept(cache: TrackCache) -> Size {
  kept = cache.animals.map(animal => max(stretches_kept(animal.lead), stretches_kept(animal.scout)))
  kept.max() else panic("a herd has animals")
}
