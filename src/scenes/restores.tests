// What becomes of markers when a backup is restored.
import server/scenarios { main_host, send_sigterm, start }
import ../main { with_server }
import ../reading { format_time }
import ./helpers/client { run_search, send, sign_in }
import ./helpers/output { encounters_in, first_marker, last_marker, marker_and_roll }
import ./helpers/samples { all_five, at, criteria, five_meetings, stays, usual, with_five_animals }

with scenarios

// Backs the data up, runs `lose`, and restores the backup. Each start has a connection of its own:
// "lost" during `lose`, and "restored" afterwards.
fn restore_after(lose: fn() -> Text) -> Text {
  send_sigterm()
  backup = main_host().edit_disk(disk => copy disk.files)
  start([])
  sign_in("lost")
  output = lose()

  send_sigterm()
  main_host().edit_disk(disk => { disk.files = backup })
  start([])
  sign_in("restored")
  output
}

test "after a restore, a marker is refused if its upload was lost, and works if it was kept" {
  with_server(() => {
    upload_wolf = "UPLOAD wolf {at(0, 0.0)} {at(60, 0.0)}"
    expect send("tool", "UPLOAD elk {at(0, 0.0)} {at(60, 0.0)} {at(120, 0.0)}") == "OK 3"
    expect send("tool", upload_wolf) == "OK 2"
    kept = first_marker(send("tool", "SEARCH s elk wolf {criteria}"))

    output = restore_after(() => {
      expect send("lost", "UPLOAD wolf {at(120, 0.0)}") == "OK 1"
      send("lost", "SEARCH s elk wolf {criteria}")
    })

    expect encounters_in(output, "s") == ["{format_time(0)} {format_time(120)}"]
    lost = first_marker(output)

    // The tool sends its readings again, and then some new ones.
    for (upload, reply) in [(upload_wolf, "OK 0"), ("UPLOAD wolf {at(600, 0.0)}", "OK 1")] {
      expect send("restored", upload) == reply
      expect send("restored", "CONTINUE s {lost}").starts_with("ERR stale_marker ")
      expect run_search("restored", "CONTINUE s {kept}") == ["{format_time(0)} {format_time(60)}"]
    }
  })
}

test "after a restore, a herd's marker is refused for the animal whose upload was lost" {
  with_five_animals(() => {
    (kept, kept_roll) = marker_and_roll(send("tool", "HERD h {all_five} {usual}"))
    late_upload = "UPLOAD fox {stays(44.9, "06:40:00")}"
    output = restore_after(() => {
      expect send("lost", late_upload) == "OK 1"
      send("lost", "HERD h {all_five} {usual}")
    })

    expect send("restored", late_upload) == "OK 1"
    expect send("restored", "CONTINUE h {last_marker(output)} {marker_and_roll(output).1}")
      == "ERR stale_marker the track of fox that was being searched is gone"
    expect run_search("restored", "CONTINUE h {kept} {kept_roll}") == five_meetings
  })
}
