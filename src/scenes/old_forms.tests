// Data, markers and rolls that the server wrote before its saved types last changed. The files in
// saved/ record those changes in order, and give each form its number.
import server/scenarios { checkpoint, start, wait }
import ../main { with_data }
import ../state { Quota }
import ./helpers/client { run_search, send, sign_in }
import ./helpers/output { encounters_in, last_marker, marker_and_roll }
import ./helpers/samples { upload_seconds }

with scenarios

// This is in the form of saved/0003, where a deleted track has no owner. It has 5 readings each for
// elk and wolf, and the server was stopped just after it deleted a bear's 3 readings.
const data_0003 = embed "../../test/earlier_data/"

// That server gave this out beside the first of their two encounters.
const marker_0003 = "2020-01-01T00:01:29Z/hB5lToXpyiDNg5E10Trmdhg8GVDDAIJUMF7R4Bta4QtehMYNIRtlIt"
  + "hdHlf3Eg56ZAYBRHdvbGYeV_cSDnpkBoTGDSEbZSLYXR4p9BIOemQGAUNlbGseKfQSDnpkBg/f4115fd9"

// These are in the form of saved/0005, which has no `max_parting`. They were given out for
// `HERD h elk,wolf` on that data, and the marker was beside the first encounter.
const herd_marker_0005 = "2020-01-01T00:01:02Z/guErRd0fQPrzN60dYU2D2MbpyiDNGz_hC14BAA/2c800fb8"

const roll_0005 = "gh5l8n-DkTXROuZ2GDwZUMMAogI1QeboAITGDSEbZSLYXR4p9BIOemQGAUNlbGseKfQSDnpkBgGExg"
  + "0hG2Ui2F0eV_cSDnpkBgFEd29sZh5X9xIOemQG"

test "saved/0003's marker works, and its deleted track is cleared away and counts for nobody" {
  with_data(data_0003, Quota { tracks: 3, readings: 11 }, () => {
    since = checkpoint()
    start([])
    sign_in("tool")
    expect send("tool", "TRACKS") == "OK 2\nTRACK elk 5\nTRACK wolf 5"
    expect upload_seconds("tool", "bear", 1) == "OK 1"
    expect not since.was_logged("the readings of deleted tracks have been removed")

    wait(10s)
    expect since.was_logged("the readings of deleted tracks have been removed")
    expect run_search("tool", "CONTINUE s {marker_0003}")
      == ["2020-01-01T00:02:58Z 2020-01-01T00:03:02Z"]
  })
}

test "saved/0005's roll works with its marker, and with the markers that follow" {
  with_data(data_0003, () => {
    start([])
    sign_in("tool")
    output = send("tool", "CONTINUE h {herd_marker_0005} {roll_0005}")
    expect marker_and_roll(output) == (herd_marker_0005, roll_0005)
    expect encounters_in(output, "h") == ["2020-01-01T00:02:58Z 2020-01-01T00:03:02Z elk wolf"]
    expect run_search("tool", "CONTINUE h {last_marker(output)} {roll_0005}") == []
  })
}
