// What one customer can learn of another.
import server/scenarios { checkpoint, move_clock }
import ../main { with_server, with_whole_seconds }
import ./helpers/client { bo_token, send, sign_in }
import ./helpers/output { last_marker }
import ./helpers/samples { at, criteria }

with scenarios

test "each customer has their own tracks, even under the same name" {
  with_server(() => {
    sign_in("bo", bo_token)
    expect send("tool", "UPLOAD wolf {at(0, 1.0)}") == "OK 1"
    expect send("tool", "UPLOAD elk {at(0, 1.0)} {at(60, 1.0)}") == "OK 2"
    expect send("bo", "TRACKS") == "OK 0"
    expect send("bo", "DELETE elk") == "ERR no_track there are no readings for elk"

    expect send("bo", "UPLOAD elk {at(0, 2.0)}") == "OK 1"
    expect send("bo", "TRACKS") == "OK 1\nTRACK elk 1"
    expect send("tool", "TRACKS") == "OK 2\nTRACK elk 2\nTRACK wolf 1"
  })
}

// ## Whatever the other one does

type Animal = elk | wolf
type Small = Int where 0 <= it <= 3

// `resume` continues from the latest marker that was sent to Ann, or to Bo.
type Action =
  | upload(Animal, minute: Small, place: Small)
  | delete(Animal)
  | list
  | search
  | herd
  | resume(is_anns: Bool)

// The clock is set before each step, so it often stands still or goes back.
data Step { is_anns: Bool, action: Action, tick: Small }

fn send_at(tick: Small, connection: Str, request: Str) -> Text {
  move_clock(Duration.from_ms(1_900_000_000_500 + tick * 30_000 - checkpoint().at))
  send(connection, request)
}

// Takes the steps, and then only Bo's on a new server. He has to be sent the very same bytes.
fn check_bo_learns_nothing(steps: [Step]) {
  var bos_exchanges = List<(Small, Text, Text)>()
  with_whole_seconds(() => {
    var markers: List<Text> = ["none", "none"]
    for Step { is_anns, action, tick } in steps {
      request: Text = match action {
        :upload(animal, minute, place) =>
          "UPLOAD {animal.name} {at(minute * 60, F64(place) / 5_000.0)}"
        :delete(animal) => "DELETE {animal.name}"
        :list => "TRACKS"
        :search => "SEARCH s elk wolf {criteria}"
        :herd => "HERD s elk,wolf {criteria}"
        :resume(from_ann) => "CONTINUE s {markers[if from_ann { 0 } else { 1 }]}"
      }

      reply = send_at(tick, if is_anns { "tool" } else { "bo" }, request)
      if reply.has('/') {
        roll = reply.lines()[0].words().get(2) else ""
        markers[if is_anns { 0 } else { 1 }] = "{last_marker(reply)} {roll}"
      }

      if not is_anns { bos_exchanges.push((tick, request, reply)) }
    }
  })

  with_whole_seconds(() => {
    for (tick, request, reply) in bos_exchanges { expect send_at(tick, "bo", request) == reply }
  })
}

// Gives the customer two animals that meet, and a marker.
fn first_steps(is_anns: Bool, tick: Small) -> List<Step> {
  actions: List<Action> = [:upload(:elk, 1, 0), :upload(:wolf, 1, 1), :search]
  actions.map(action => Step { is_anns, action, tick })
}

test "Bo's markers don't show whether Ann has added a track" {
  check_bo_learns_nothing(first_steps(true, each(0, 1, 2)) + first_steps(false, 1))
}

test "whatever Ann does, Bo is sent the same bytes" (steps: [Step; 16]) {
  set_time_limit(120s)
  last: List<Action> = [:list, :search, :herd, :resume(true)]
  check_bo_learns_nothing(
    first_steps(true, 1)
      + first_steps(false, 1)
      + steps
      + last.map(action => Step { is_anns: false, action, tick: 1 })
  )
}
