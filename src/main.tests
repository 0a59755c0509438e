// The ways that the tests in scenes/ start the real main, on a simulated network, disk and clock.
import server/scenarios { power_loss, send_sigterm, start, write_file }
import ./scenes/helpers/client { ann_token, bo_token, sign_in }

pub const ann_and_bo = "ann:{ann_token},bo:{bo_token}"

fn settings(tokens: Str = ann_and_bo) -> List<Text> {
  ["--listen", "127.0.0.1:8090", "TOKENS={tokens}"]
}

// Starts the server, and signs in as Ann on the connection "tool".
pub fn with_server(scene: fn()) {
  scenarios.run(main, settings: settings(), () => {
    sign_in("tool")
    scene()
  })
}

// The test runs once with a power loss, and once with a shutdown.
pub fn restart_each_way() {
  if each(true, false) { power_loss() } else { send_sigterm() }
  start([])
}

// ## Small limits

// Room for 8 connections is what STET_MEMORY=256M gives the built server.
fn main_with_limits(room: Int = 8, quota: Quota = Quota {}) -> u8 {
  slots = room * admission.slots_per_place
  run(listener.Options { ..talk.options, max_connections: slots }, quota) catch _ { return 1 }
  0
}

// Signs nobody in.
pub fn with_room_for(room: Int, tokens: Str = ann_and_bo, scene: fn()) {
  scenarios.run(() => main_with_limits(room), settings: settings(tokens), scene)
}

// Signs in as Ann on the connection "tool".
pub fn with_quota(quota: Quota, scene: fn()) {
  scenarios.run(() => main_with_limits(quota: quota), settings: settings(), () => {
    sign_in("tool")
    scene()
  })
}

// Puts these files in the data folder, and leaves it to the scene to start the server.
pub fn with_data(files: [(Str, [u8])], quota: Quota = Quota {}, scene: fn()) {
  scenarios.run(
    () => main_with_limits(quota: quota),
    autostart: false,
    settings: settings(),
    () => {
      for (name, contents) in files { write_file("data/{name}", contents) }
      scene()
    },
  )
}

// ## A clock that only shows seconds

data WholeSeconds {}

WholeSeconds is Clock {
  fn now(self) -> Moment { Moment.from_seconds(Clock.now().seconds()) }
  forward monotonic, monotonic_micros
}

fn main_in_whole_seconds() -> u8 {
  with Clock = WholeSeconds {} { main() }
}

// A marker has the time at which its tracks were begun, and a simulated request may arrive a
// millisecond late. With this clock, two runs give the same markers. Ann is signed in on "tool",
// and Bo on "bo".
pub fn with_whole_seconds(scene: fn()) {
  scenarios.run(main_in_whole_seconds, settings: settings(), () => {
    sign_in("tool")
    sign_in("bo", bo_token)
    scene()
  })
}
