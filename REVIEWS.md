# Reviews

## 2027-01-07, at c953e86
I found two bugs, both of speed, in herd searches with `max_parting` that are continued after more uploads. I found no wrong answer, lost data or panic.

### Bugs
Times are from the built server. T is 2026-05-01T00:00:00Z, and every latitude is 44.9.

**1. A herd search that took 2 seconds takes 5 minutes to continue, once newer readings have been uploaded.**
1. Upload 100 animals, `d00` to `d99`, each with a reading every minute for 6 hours from T. They're released together: at T every longitude is -110.2, and after that animal i's is -110.2 + i/100.
2. Run `HERD h d00,…,d99 distance=100 min_duration=0 max_gap=3600 max_parting=86400`. It sends 4,950 encounters of a few seconds each, in 1.6 s. Keep the roll, and the marker of the last `ENCOUNTER` line. Continuing from that takes 1.8 s.
3. Upload the next 60 days for each animal, at the same places and the same rate.
4. Send `CONTINUE h marker roll`.

It should send `DONE h` within seconds. A continued search doesn't see the later uploads, no encounter is left, and README.md says that continuing is quick unless the pairs had been together for long.

It took **310 s**, and sent 344,000 `PROGRESS` lines. From the first marker it took 322 s, and its encounters were right. With `max_parting` at 0 or 3600, continuing from the first marker took 3.6 s. Milder data shows it too: 100 animals that wandered for 3 days took 31 s, and 58 s from their first marker after 30 more days were uploaded.

**2. With a long `max_gap`, a herd search that took under a second takes 3 minutes to continue, once one track has been filled in.** That happens when a collar is recovered, and its full log is uploaded.
1. Upload `wolf`, and `d00` to `d98`, each with a reading every 300 seconds for 10 days from T. The wolf's longitude is always -110.2. The others' is -110.2 at each midnight, and -110.1 otherwise.
2. Run `HERD h wolf d00,…,d98 distance=100 min_duration=0 max_gap=2592000 max_parting=86400`. It sends 99 encounters in 0.35 s. Keep the marker and roll from its `OK`.
3. Upload a reading for the wolf in every second of those 10 days, at the same place.
4. Send `CONTINUE h marker roll`.

It should send the same 99 encounters within seconds, since it searches the same readings as before. Continuing one pair's `SEARCH` took 0.29 s, so even 99 of those would take under 30 s.

It sent the right encounters, but took **179 s**. With `max_parting=0` it took 0.5 s, and with `max_gap=3600` it took 4.7 s.

### For the owner to decide
README.md or NOTES.md describes each of these. I tried them, and they could hurt a user.
- **One late reading splits an encounter, whatever `max_parting` is.** Two animals stood together for 5 hours, and one hourly reading came a second late. With `max_gap=3600 max_parting=86400` that gave two encounters of 2 hours each, which a longer `min_duration` would lose. It follows from the rule about gaps, but someone who allows a day's parting may not expect it.
- **Continuing a herd can take longer than starting again.** For 4 animals that were together for a year, the whole search took 2.2 s, and its last tenth 3.5 s. Its marker doesn't move while it goes back, so a tool that always cancels sooner than that would never finish.
- **One wrong reading costs every marker on its track.** The right place gets `conflict`, so the track has to be deleted and uploaded again, and its markers then get `stale_marker`.
- **Two customers can keep out a third.** With room for 8 connections, two customers held 4 each, and the third got `BYE full`.

### What I tried without finding a bug
- **Answers.** 896 random sets of tracks, with 37,123 encounters, matched a separate second-by-second model with its own geometry. They included the poles, the 180th meridian, 1970 and 9999, lone readings, shuffled uploads, swapped animals and `max_parting` from 0 to 86400. Herds of 2 to 100 matched their pairs' searches, and 7,959 continuations after further uploads sent just the rest.
- **Markers.** The previous release's data, markers and rolls, every cut-short marker and roll, 3,000 altered markers with a mended checksum, another customer's marker, and markers after a delete or a restored copy of the data.
- **Requests.** Odd times, angles and criteria, a last line that's cut short, 200 uploads sent ahead on a half-closed connection, odd `TOKENS`, and the 10,001st track.
- **Storage.** Kills and shutdowns during three uploaders and a delete, a second server on the same folder, and each data file cut short, damaged or missing. The server refused to start, failed the search, or gave the right answer.
- **Load.** Every connection of a 256 MB and a 1 GB server running 4 herds and 60 searches, strangers holding connections without signing in, and searches while deleted tracks were being cleared.

I didn't try the limit of 100 million readings.
