// Why a request is refused. A refused request changes nothing. README.md lists the words too.
import ./reading { Second }

pub type Refusal =
  | unknown_command
  | unauthorized
  | throttled
  | usage(Text)
  | bad_name
  | bad_reading(position: Int)
  | too_many_readings(limit: Int)
  | conflict(Second)
  | quota(Text)
  | clearing
  | no_track(animal: Text)
  | stale_marker(animal: Text)
  | bad_criterion(name: Text, range: Text)
  | same_animal
  | id_in_use
  | no_search
  | bad_marker
  | bad_roll
  | needless_roll

// Returns a word for programs, followed by an explanation for people.
pub fn Refusal.describe(self) -> Text {
  match self {
    :unknown_command => "unknown_command that isn't a command"
    :unauthorized => "unauthorized begin with AUTH and a valid token"
    :throttled => "throttled too many wrong tokens have come from this address"
    :usage(form) => "usage {form}"
    :bad_name => "bad_name a name is 1 to 64 letters, digits, dots, hyphens and underscores"
    :bad_reading(position) =>
      "bad_reading reading {position} isn't TIME,LATITUDE,LONGITUDE in whole seconds and degrees"
    :too_many_readings(limit) =>
      "too_many_readings the limit is {limit}, so send the track in several uploads"
    :conflict(time) => "conflict two different places for {reading.format_time(time)}"
    :quota(limit) => "quota the limit is {limit}"
    :clearing => "clearing deleted tracks are still being removed, so try again later"
    :no_track(animal) => "no_track there are no readings for {animal}"
    :stale_marker(animal) => "stale_marker the track of {animal} that was being searched is gone"
    :bad_criterion(name, range) => "bad_criterion {name} has to be given once, as {range}"
    :same_animal => "same_animal a search needs two different animals"
    :id_in_use => "id_in_use a search with that id is running on this connection"
    :no_search => "no_search no search with that id is running on this connection"
    :bad_marker => "bad_marker that isn't a whole marker"
    :bad_roll => "bad_marker a herd's marker needs its own roll, whole"
    :needless_roll => "bad_marker a pair's marker takes no roll"
  }
}
