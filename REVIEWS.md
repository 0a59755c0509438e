# Reviews

## 2027-01-07, at c953e86
I found two bugs, both of speed, in herd searches with `max_parting` that are continued after more uploads. I found no wrong answer, lost data or panic.

### Bugs
Times are from the built server. T is 2026-05-01T00:00:00Z, and every latitude is 44.9.

**1. A herd search that took 2 seconds takes 5 minutes to continue, once newer readings have been uploaded.**
1. Upload 100 animals, `d00` to `d99`, each with a reading every minute for 6 hours from T. They're released together: at T every longitude is -110.2, and after that animal i's is -110.2 + i/100.
2. Run `HERD h d00,…,d99 distance=100 min_duration=0 max_gap=3600 max_parting=86400`. It sends 4,950 encounters of a few seconds each, in 1.6 s. Keep the roll, and the marker of the last `ENCOUNTER` line. Continuing from that takes 1.8 s.
3. Upload the next 60 days for each animal, at the same places and the same rate.
4. Send `CONTINUE h marker roll`.

It should send `DONE h` within seconds. A continued search doesn't see the later uploads, no encounter is left, and README.md says that continuing is quick unless the pairs had been together for long.

It took **310 s**, and sent 344,000 `PROGRESS` lines. From the first marker it took 322 s, and its encounters were right. With `max_parting` at 0 or 3600, continuing from the first marker took 3.6 s. Milder data shows it too: 100 animals that wandered for 3 days took 31 s, and 58 s from their first marker after 30 more days were uploaded.

**2. With a long `max_gap`, a herd search that took under a second takes 3 minutes to continue, once one track has been filled in.** That happens when a collar is recovered, and its full log is uploaded.
1. Upload `wolf`, and `d00` to `d98`, each with a reading every 300 seconds for 10 days from T. The wolf's longitude is always -110.2. The others' is -110.2 at each midnight, and -110.1 otherwise.
2. Run `HERD h wolf d00,…,d98 distance=100 min_duration=0 max_gap=2592000 max_parting=86400`. It sends 99 encounters in 0.35 s. Keep the marker and roll from its `OK`.
3. Upload a reading for the wolf in every second of those 10 days, at the same place.
4. Send `CONTINUE h marker roll`.

It should send the same 99 encounters within seconds, since it searches the same readings as before. Continuing one pair's `SEARCH` took 0.29 s, so even 99 of those would take under 30 s.

It sent the right encounters, but took **179 s**. With `max_parting=0` it took 0.5 s, and with `max_gap=3600` it took 4.7 s.

### For the owner to decide
README.md or NOTES.md describes each of these. I tried them, and they could hurt a user.
- **One late reading splits an encounter, whatever `max_parting` is.** Two animals stood together for 5 hours, and one hourly reading came a second late. With `max_gap=3600 max_parting=86400` that gave two encounters of 2 hours each, which a longer `min_duration` would lose. It follows from the rule about gaps, but someone who allows a day's parting may not expect it.
- **Continuing a herd can take longer than starting again.** For 4 animals that were together for a year, the whole search took 2.2 s, and its last tenth 3.5 s. Its marker doesn't move while it goes back, so a tool that always cancels sooner than that would never finish.
- **One wrong reading costs every marker on its track.** The right place gets `conflict`, so the track has to be deleted and uploaded again, and its markers then get `stale_marker`.
- **Two customers can keep out a third.** With room for 8 connections, two customers held 4 each, and the third got `BYE full`.

### What I tried without finding a bug
- **Answers.** 896 random sets of tracks, with 37,123 encounters, matched a separate second-by-second model with its own geometry. They included the poles, the 180th meridian, 1970 and 9999, lone readings, shuffled uploads, swapped animals and `max_parting` from 0 to 86400. Herds of 2 to 100 matched their pairs' searches, and 7,959 continuations after further uploads sent just the rest.
- **Markers.** The previous release's data, markers and rolls, every cut-short marker and roll, 3,000 altered markers with a mended checksum, another customer's marker, and markers after a delete or a restored copy of the data.
- **Requests.** Odd times, angles and criteria, a last line that's cut short, 200 uploads sent ahead on a half-closed connection, odd `TOKENS`, and the 10,001st track.
- **Storage.** Kills and shutdowns during three uploaders and a delete, a second server on the same folder, and each data file cut short, damaged or missing. The server refused to start, failed the search, or gave the right answer.
- **Load.** Every connection of a 256 MB and a 1 GB server running 4 herds and 60 searches, strangers holding connections without signing in, and searches while deleted tracks were being cleared.

I didn't try the limit of 100 million readings.

## 2027-01-07, a second look, at aa92be6
I looked where the review above didn't: at the storage limit, slow clients and writes that fail. I found one bug, which drops connections. I found no wrong encounter or lost data. The code hasn't changed since that review, so its two bugs are still open.

### Bug
**Once a lot is stored, a busy server runs out of memory and resets connections that are within every limit.** Below, T is 2026-05-01T00:00:00Z, and C is `distance=5 min_duration=0 max_gap=60 max_parting=86400`.
1. As ann, upload `d00` to `d99`, each with 300,000 readings, one every 30 seconds from T. Places are random, up to 1/300 of a degree north and east of 44.9,-110.2. Upload 5,000 for each animal in turn. As bo, upload 10,000 for each in the same way.
2. Restart the server with `STET_MEMORY=256M`, and sign in 4 times as each customer. All 8 get `OK`.
3. On each connection, start 4 of `HERD hN d00,…,d99 C` and 60 of `SEARCH sN dNN d99 C`, and keep reading.

The searches should all run, or the ones that don't fit should be refused. README.md says that this server has room for 8 connections, each with 64 searches of which 4 are herds, and that a customer may store 100 million readings.

Within 2 seconds, **3 of the 8 connections were reset, with no `ERR`, `FAILED` or `BYE`**, and two of those were bo's. The log said `task stopped: Memory`. After reconnecting, a pair's last marker from each was accepted. The same load gave these results:

| Ann's readings | Memory | Connections that were reset |
|-|-|-|
| 1 million | 256 MB | none of 8 |
| 10 million | 256 MB | 1 of 8 |
| 100 million | 256 MB | 2 or 3 of 8, or 1 when only 6 were open |
| 100 million | 512 MB | 3 of 16 |
| 100 million | 1 GB | 2 of 32 |

With 100 million at 256 MB, none was reset in 25 seconds with `max_parting=0`, or with the herds alone.

### For the owner to decide
- **On a long leg, the pace isn't quite steady over the ground.** A goose has readings at 40,-110 and, a day later, at 49,-110. Halfway along the ellipsoid is latitude 44.5017764, but at noon the server has it at 44.5, which is 197 m away. So at `distance=100` it misses an animal with one reading at the halfway point at noon. The difference is 2.4 m on a leg of 111 km, and 2 cm on one of 11 km. A steady angle is a fair reading of "a great circle at a steady pace", but README.md's "within a few centimeters" promises more to someone who tracks birds.
- **A customer at the limit who hangs up during a search, and reconnects at once, gets `ERR quota`.** That happened 300 times in 300, and the place was free about 5 ms later. It didn't happen in 300 tries with a `CANCEL` first. Rule 8 in NOTES.md says that an ended connection never counts, so a tool may not expect to have to try again.
- **A client that reads very slowly is dropped as if it read nothing.** With 22 MB of results waiting, clients that steadily read 2 KB a second or less were reset, and those at 5 KB a second or more got everything. This is the server library's timeout.

### What I tried without finding a bug
- **100 million readings.** They took 11 minutes to upload, with no reply slower than 0.3 s, and the next reading got `quota`. After a kill, the server started in 0.2 s with 256 MB. Searching two tracks of a million took under 3 s, and uploads scattered through a track took under 0.1 s. A delete gave `clearing` and then room. Clearing 97 million more took 17 minutes, gave back the disk, and didn't hold up searches or another customer's uploads.
- **Many small requests.** 10,000 tracks made and deleted, and 40,000 uploads of one reading, whose markers still gave the same encounters after a kill and a restart through a link to the folder.
- **Writes that really fail,** by lowering the running server's limit on file size three times. Uploads got `unavailable`, and then worked again. After a kill, just the 11,717 confirmed uploads were there, whole.
- **Slow clients.** Readers of 6 to 50 KB a second sent requests in pieces for over 5 minutes during a search. Others sent uploads ahead, or closed their sending side. Each got all 100,000 encounters.
- **One customer crowding another.** While ann ran herds or uploads on all 376 of her connections, bo could always sign in. His searches took up to 2 s, and his uploads up to 11 s.
- **Odd text and privacy.** Names such as `..`, `OK` and `HTTP`, the order of names in a herd against `TRACKS`, more odd times and angles, and the data files' permissions.

I didn't try a changing clock, a disk that's really full, or throttling from a public address.
