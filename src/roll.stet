// A roll says what a herd search is for: its tracks, which pairs of them, and its criteria.
import bytes { Bytes }
import ./encounters { Criteria }
import ./state { Version }

pub const max_animals = 100

// An animal's place in a roll.
pub type Index = Int where 0 <= it < max_animals

// Two animals are searched if they're in different groups.
pub data Member { version: Version, group: Index }

// The members are in order of name.
pub data Roll { members: List<Member>, criteria: Criteria } where 2 <= members.size <= max_animals

pub Roll is Bytes

// With no second list, every animal is a group of its own. The order of the names, or of the two
// lists, makes no difference to the roll.
pub fn Roll.new(first: [Version], second: [Version], criteria: Criteria) -> Roll {
  require 2 <= first.size + second.size <= max_animals
  claim result.criteria == criteria
  claim is_permutation(result.members.map(member => member.version), first + second)
  claim every b: Index {
    every a in 0..b {
      if b < result.members.size {
        (one, other) = (result.members[a].version, result.members[b].version)
        one.animal <= other.animal
          and result.has_pair(a, b) == (second.is_empty() or second.has(one) != second.has(other))
      }
    }
  }

  versions = (first + second).sorted_by(version => version.animal[..])
  members = List.filled_by(versions.size, i => {
    is_with_the_first = second.has(versions[i]) == second.has(versions[0])
    group = if second.is_empty() { i } else if is_with_the_first { 0 } else { 1 }
    Member { version: versions[i], group }
  })

  Roll { members, criteria }
}

pub fn Roll.has_pair(self, a: Index, b: Index) -> Bool {
  a < b < @members.size and @members[a].group != @members[b].group
}

pub fn Roll.name(self, index: Index) -> Str { @members[index].version.animal }
