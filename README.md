# Collar Encounter Finder
This is a TCP server that finds when collared animals met, even though their collars record their positions at different times. It's for a collar maker's customers, whose research tools upload the animals' tracks and then search them, for one pair of animals or for a whole herd. A tool can run several searches at once on one connection. Each search sends its encounters as it finds them, along with markers, from which it can be continued later if it's stopped.

## Running it
Build the server, and start it with one customer, named ann:

    stet build
    TOKENS=ann:change-me-0123456789 tmp/main --listen 127.0.0.1:7400 --data data

`TOKENS` has a `name:token` pair for each customer, separated by commas. Make each token from 16 random bytes. Tracks are saved in the `--data` folder under the customer's name, so a token can be replaced. Nothing is encrypted, so put a TLS proxy in front of the server for remote clients.

## What an encounter is
A search is given these criteria, which say what counts as an encounter.

| Criterion | What it says |
|-|-|
| `distance` | Two animals are close when they're at most this many meters apart. |
| `min_duration` | An encounter has to last at least this many seconds. |
| `max_gap` | An animal's position is estimated between two readings only if they're at most this many seconds apart. |
| `max_parting` | An encounter goes on through a parting of at most this many seconds. If it's left out, it's 0, and any parting ends an encounter. |

The exact rules go second by second:
- An animal has a position at each of its readings, and in each second between two consecutive readings that are at most `max_gap` seconds apart. It has no position at any other time.
- Two animals are close in a second if both have a position, and those are at most `distance` meters apart in a straight line. Positions are on the WGS 84 ellipsoid, with no altitude.
- A parting is the seconds between two close ones, if in each of them both animals have a position and they aren't close. It's brief if it has at most `max_parting` seconds. So animals that are last close at 06:10:00, and next at 06:12:01, parted for 120 seconds.
- An encounter is an unbroken run of close seconds and brief partings, as long as it can be, whose last second is at least `min_duration` after its first. It may have any number of partings, and each is judged alone.

A second in which either animal has no position isn't a parting, and always ends an encounter. To join across missing readings, raise `max_gap`.

Between two readings, an animal is taken to follow a great circle, and to cover the same angle in each second. The Earth isn't quite round, so that isn't a steady speed over the ground. Halfway along a leg of 1,000 km from 40° N to 49° N, it puts the animal 197 m from where a steady speed would. The difference is about 2.4 m on a leg of 111 km, and 2 cm on one of 11 km. The server's arithmetic adds a few centimeters more, for gaps of up to a year.

## An example
A client opens a plain TCP connection, and sends and receives lines of text. With the server running as above, save this as example.py, and run `python3 example.py` in another terminal.

```python
import socket

connection = socket.create_connection(("127.0.0.1", 7400))
lines = connection.makefile()


def ask(request, last="OK"):
    """Sends a request, and prints the lines that come back, up to one that begins with `last`."""
    connection.sendall(f"{request}\n".encode())
    return read(last)


def read(last):
    for line in lines:
        print(line, end="")
        if line.startswith((last, "ERR", "FAILED")):
            return line.split()


def reading(time, latitude):
    return f"2026-05-01T{time}:00Z,{latitude},-110.2"


print("# Sign in, and upload three tracks.")
ask("AUTH change-me-0123456789")

# An elk stands still all day, with a reading every minute. Its calf is beside it for an hour.
minutes = [f"{hour:02}:{minute:02}" for hour in range(24) for minute in range(60)]
ask("UPLOAD elk " + " ".join(reading(minute, 44.9) for minute in minutes))
ask(f"UPLOAD calf {reading('06:00', 44.9)} {reading('07:00', 44.9)}")

# A wolf walks past them between two readings in the morning, and back in the evening.
walks = [("06:10", 44.896), ("06:50", 44.904), ("18:10", 44.904), ("18:50", 44.896)]
ask("UPLOAD wolf " + " ".join(reading(time, latitude) for time, latitude in walks))

print("# Find when the elk and the wolf were within 100 m for at least 5 minutes.")
criteria = "distance=100 min_duration=300 max_gap=3600"
ask(f"SEARCH s1 elk wolf {criteria}", last="DONE")

# The two requests are sent together, or this small search would finish first.
print("# Start that search again, and cancel it.")
ask(f"SEARCH s2 elk wolf {criteria}\nCANCEL s2")
_, marker = read("OK")

print("# Continue it from the marker that CANCEL gave.")
ask(f"CONTINUE s2 {marker}", last="DONE")

print("# Search all three pairs at once.")
ask(f"HERD h1 wolf,elk,calf {criteria}", last="DONE")
```

It prints this:

```text
# Sign in, and upload three tracks.
OK
OK 1440
OK 2
OK 4
# Find when the elk and the wolf were within 100 m for at least 5 minutes.
OK 1970-01-01T00:00:00Z/…
ENCOUNTER s1 2026-05-01T06:25:31Z 2026-05-01T06:34:29Z 2026-05-01T06:34:59Z/…
PROGRESS s1 2026-05-01T18:09:59Z/…
ENCOUNTER s1 2026-05-01T18:25:31Z 2026-05-01T18:34:29Z 2026-05-01T18:34:59Z/…
DONE s1
# Start that search again, and cancel it.
OK 1970-01-01T00:00:00Z/…
ENCOUNTER s2 2026-05-01T06:25:31Z 2026-05-01T06:34:29Z 2026-05-01T06:34:59Z/…
PROGRESS s2 2026-05-01T18:09:59Z/…
OK 2026-05-01T18:09:59Z/…
# Continue it from the marker that CANCEL gave.
OK 2026-05-01T18:09:59Z/…
ENCOUNTER s2 2026-05-01T18:25:31Z 2026-05-01T18:34:29Z 2026-05-01T18:34:59Z/…
DONE s2
# Search all three pairs at once.
OK 1970-01-01T00:00:00Z/… …
ENCOUNTER h1 2026-05-01T06:25:31Z 2026-05-01T06:34:29Z calf wolf 2026-05-01T06:34:29Z/…
ENCOUNTER h1 2026-05-01T06:25:31Z 2026-05-01T06:34:29Z elk wolf 2026-05-01T06:34:29Z/…
ENCOUNTER h1 2026-05-01T06:00:00Z 2026-05-01T07:00:00Z calf elk 2026-05-01T07:00:00Z/…
ENCOUNTER h1 2026-05-01T18:25:31Z 2026-05-01T18:34:29Z elk wolf 2026-05-01T18:34:29Z/…
DONE h1
```

Each `…` stands for the rest of a marker, or for a herd's roll. Those are long, and they vary, since they record when the tracks were uploaded. If you run the example again on the same data, each upload gets `OK 0`, since its readings are already there. The rest is the same every time. But a tool shouldn't rely on where `PROGRESS` lines fall, or on how far a search gets before it's canceled.

With two lists, as in `HERD h2 wolf elk,calf`, the search would leave out the calf's time with the elk.

## The protocol
A request is a line of words, and gets one reply, in order. The reply is `OK …`, or a refusal of the form `ERR word explanation`. A request ends in a line feed, with or without a carriage return, and the server's lines end in a line feed alone.

| Request | Reply | What it does |
|-|-|-|
| `AUTH token` | `OK` | Signs in. This has to be the first line. |
| `UPLOAD animal time,latitude,longitude …` | `OK added` | Saves all of the readings or none. They may be in any order, and may fall between older ones. Repeats are ignored, and another place for the same time is a `conflict`. |
| `TRACKS` | `OK n`, and n lines of `TRACK animal readings` | Lists your tracks in order of name, with the number of readings in each. |
| `DELETE animal` | `OK` | Removes the whole track. Its name can be used again at once. |
| `SEARCH id animal animal criteria` | `OK marker` | Searches the two tracks as they are now. The client chooses the id. |
| `HERD id animal,animal,… criteria` | `OK marker roll` | Searches every pair in the list, with all of the tracks as they are now. |
| `HERD id animal,… animal,… criteria` | `OK marker roll` | Searches each animal in the first list with each in the second. |
| `CANCEL id` | `OK marker` | Stops a search, which sends nothing after this reply. |
| `CONTINUE id marker` | `OK marker` | Sends all that would have followed the marker. |
| `CONTINUE id marker roll` | `OK marker roll` | Does the same for a herd search. |

The criteria are `distance=M min_duration=S max_gap=S`, and optionally `max_parting=S`, in any order. A request with an unknown or repeated one is refused, and a continued search keeps those that it began with.

These lines can come between replies. Each search sends its encounters in order of their last second, and a herd search then goes by the first name and the second.

| Line | What it says |
|-|-|
| `ENCOUNTER id first last marker` | An encounter had this first second and this last one. |
| `ENCOUNTER id first last animal animal marker` | A herd search also names the two animals, in the order of `TRACKS`. |
| `PROGRESS id marker` | The search has got this far. |
| `DONE id` | The search is complete. |
| `FAILED id word explanation` | It ended early, because a track was deleted (`stale_marker`) or couldn't be read (`unavailable`). |
| `BYE reason` | The server is closing the connection: `idle`, `full`, `too_long` or `shutdown`. |

### Refusals
The word is for a tool to act on, and the explanation is for people. A refused request changes nothing, except that an `unconfirmed` one may have been saved.

| Word | When it's given |
|-|-|
| `unauthorized` | The first line isn't `AUTH` with a valid token. The connection is closed. |
| `throttled` | Too many wrong tokens have come from this address. The connection is closed. |
| `unknown_command` | The line doesn't begin with a command, in capitals. The connection is closed. |
| `usage` | The command has too few words or too many, a fourth criterion isn't `max_parting`, or a herd has too few animals. |
| `bad_name` | An animal's name or a search's id is empty, is too long or has a character that isn't allowed. |
| `bad_reading` | A reading isn't a valid time, latitude and longitude. The explanation says which one, counting from 1. |
| `too_many_readings` | An upload has more than 5,000 readings. |
| `conflict` | An upload gives a second place for one time. |
| `quota` | The request would pass a limit on tracks, readings, searches, a herd's animals or connections. The explanation names the limit. After `AUTH`, the connection is closed. |
| `clearing` | An upload will only fit once deleted tracks have been cleared away. Send it again later. |
| `no_track` | An animal has no track. |
| `same_animal` | A search names one animal twice. |
| `bad_criterion` | A criterion is missing, or has a value that isn't allowed. Its name is the next word. |
| `id_in_use` | A search with that id is running on this connection. |
| `no_search` | `CANCEL` names a search that isn't running on this connection, such as one that has ended. |
| `bad_marker` | A marker isn't whole, a herd's marker lacks its own whole roll, or a pair's marker was given a roll. |
| `stale_marker` | A track that the marker searches has been deleted, or a restored backup lacks part of it. Start the search again. |
| `unavailable` | The disk failed, and nothing was saved. Try again later. |
| `unconfirmed` | The disk failed, and the upload or the delete may have been saved. It's safe to send again. |

### Markers and herds
**A marker** is one word, which begins with a time and a slash. Every encounter that ended before that time has been sent, on that line or earlier. One that's still open is sent later, whole, and during a parting the time stays at its last close second. Keep the marker from a search's last complete line. It works on any of that customer's connections, and after a restart, until any of its tracks is deleted or a restored backup lacks an upload that it searches. It's then refused with `stale_marker`. A continued search doesn't see readings that were uploaded after the original began.

**A roll** is one word that stands for a herd search's tracks, pairs and criteria. It's sent only in the reply, so keep it with the marker. That lets a herd's marker stay under 200 characters, and its time covers every pair. Without its own roll, whole, the marker gets `bad_marker`, with an explanation that names the roll. Continuing goes back `max_parting` seconds, and further only for the pairs that were together about then, so it's quick unless they had been for long. Readings that were uploaded later don't slow it if they're newer than the rest of their track. Others are passed over about once, and not once for each pair.

**A herd** has 2 to 100 animals in all. It's refused with `bad_name` for an empty or bad name, `same_animal` for one that's given twice, `usage` for too few, `quota` for too many, and `no_track` for the first that has no track, in that order.

### Limits
**Formats and sizes.** A time is RFC 3339, in whole seconds, from 1970 to 9999. Degrees are rounded to 7 decimals. An animal or an id is 1 to 64 letters, digits, dots, hyphens and underscores. A distance is 0 to 1,000,000 meters, with up to 3 decimals, `max_gap` is at least 1, and `max_parting` is 0 to 86,400. A line may have 1 MiB, an upload 5,000 readings and a connection 64 searches, of which 4 may be herd searches. A customer may store 10,000 tracks and 100 million readings.

**Deleted tracks** count toward both of those limits until the server has cleared them away, even across a restart. An upload that would fit but for them gets `ERR clearing`, and can be sent again later. One that wouldn't fit anyway gets `ERR quota`, and a `conflict` comes before either. An upload that only repeats stored readings still gets `OK 0`, and no `DELETE` is refused for this.

**Connections.** The server has room for 32 connections for each GB of its memory (`STET_MEMORY`), or fewer if it may open few files. A customer may be signed in on half of them, rounded down, and on at least one. Past that, `AUTH` gets `ERR quota the limit is N connections`, and the connection is closed. If `TOKENS` names only one customer, that customer may have them all. Several customers together can still fill the server, and a newcomer then gets `BYE full`. Either refusal may take up to a second, since the server first waits to see whether a connection that's in the way has ended.

**Slow clients.** The server drops a client that it hasn't seen read anything for a minute while results are waiting. It only sees a client's reading in large steps, so one that reads very slowly can be dropped too. A client that read 1 KB a second was dropped, and one that read 6 KB a second wasn't. A dropped client can continue from its last marker.

**Memory.** All of a connection's searches share 4 MB, by the server's own rough count, so a large herd may be slower once other searches have started beside it. The store's caches are limited by `STET_MEMORY` too, but its list of tracks and the top of its index are not. Those take a few MB for a customer who's at both limits, and there's no limit on all customers together. So allow at least 64 MB for each such customer. That figure is an estimate.

## What's proved
The proofs assume that nothing panics, as on an overflow, and that Stet's store and libraries do what they claim. `stet prove --list-claims` lists them. They stop at the code that carries out requests, which passes the signed-in customer to the store, hands the stored readings to a search, and writes the lines. The next section lists what's only tested.

**Searches** ([guarantees.stet](src/guarantees.stet), [search.stet](src/search.stet), [search_proof.stet](src/search_proof.stet), [marker.stet](src/marker.stet), [marker_form.stet](src/marker_form.stet)). These are proved, as long as the search is handed its tracks' stored readings:
- A search finishes, and by then has found every encounter once, whole, and nothing else. That still holds if it's stopped, and continued from any of its own markers.
- At each marker, including the one beside an encounter, every encounter that ended before the time that it shows has been found.
- An animal has a position exactly at its readings and in gaps that are no longer than `max_gap`, and no encounter enters or crosses a longer gap.
- Every encounter begins and ends on a close second, and has no parting that's longer than `max_parting`. If that's 0, the encounters are just the unbroken runs of close seconds that last long enough.
- If `max_parting` is raised, each encounter lies within one of the new ones.
- Swapping the two animals gives the same encounters.
- A marker begins with its time, and reads back as the same search at the same place.

**Herd searches** ([herd.stet](src/herd.stet), [herd_proof.stet](src/herd_proof.stet), [track_cache.stet](src/track_cache.stet), [follower.stet](src/follower.stet), [thin_pages.stet](src/thin_pages.stet), [roll.stet](src/roll.stet), [herd_marker.stet](src/herd_marker.stet)). These are proved on the same terms, and with the same definition of an encounter:
- A roll has just the tracks that it was given, in order of name, and just the pairs that its one or two lists call for.
- A herd search finishes, and by then has found every encounter of each of those pairs once, whole and in order, and nothing else. So a pair's encounters don't depend on the other animals.
- From any marker, it finds just the encounters that come after that marker, including those that were open.
- At each marker, every pair's encounters that ended before the time that it shows have been found.
- A marker begins with its time, and with its roll it reads back as the same search at the same place. The same roll goes on working with a continued search's later markers.

For both kinds of search, the proofs say nothing of a forged marker.

**Stored tracks** ([state.stet](src/state.stet), [state_proof.stet](src/state_proof.stet)). These are proved:
- When a track is read for a search, it gives just the readings that it had when the search began, in order.
- No change that the server makes, including any that's added later, alters what an earlier marker searches. Once its track is deleted, the marker is refused for good.
- An upload doesn't make a refused marker work again, unless the clock shows the very microsecond of the upload that the marker names.
- After an upload succeeds, its track has just the readings that it had before and those that were sent. A delete removes only the track that it names.
- A deleted track's count of readings stays on record, against its own customer alone, until none of its readings is left.

These proofs assume that the data which the server finds when it starts is consistent. The store also checks, on every change, that a reading is never altered, and is only removed after its track is deleted.

**Privacy** ([privacy.stet](src/privacy.stet)). It's proved that an upload or a delete leaves other customers' tracks as they were, and that clearing away deleted readings leaves everyone's. It's also proved that these depend only on what's stored for you: your list of tracks, your searches' first markers and encounters, and whether a delete succeeds or a marker's tracks are found.

Two things aren't hidden. You can tell how busy or full the server is, as from how long `clearing` lasts. And the markers of a track that was begun in the first saved form (saved/0001) have a number from a counter that all customers shared.

**Connections** ([admission.stet](src/admission.stet)). It's proved that no customer is counted for more connections than the limit above, nor all of them for more than the server's room, that one is refused only at that limit or when that room is used up, and that one customer's signing in or leaving never changes another's count.

## What's only tested
**Searches**
- Positions are accurate, both at readings and between them, and times are written correctly. The proofs take the server's own word for those.
- A search takes all of its tracks at one moment, and is handed their stored readings.
- A search is quick to run and to continue, with or without later uploads, and its markers' times keep up with it.
- Searches stay within their memory, so that a busy server keeps its connections.
- A damaged marker, or a damaged or wrong roll, is refused with the right explanation.
- Markers and rolls in their older forms still work, and a herd's marker is under 200 characters.

**Stored tracks**
- An upload is saved whole or not at all, and a confirmed one survives a crash.
- A track's count of readings is right, and the counts are added up to keep each customer within their limits.
- A deleted track's readings leave the disk, and customers take turns at that.
- Older data still opens, and after a backup is restored, a marker works just if the backup has its uploads.
- A client is told the right thing when the disk fails, and a search which fails that way can be continued for exactly the rest.

**Privacy**
- Each request is carried out for the customer who signed in.
- Other customers make no difference to what your own upload stores, to its reply, or to where `PROGRESS` lines fall.

**Connections and the protocol**
- The server's room is read correctly, each connection is counted from its sign-in until it ends, and a sign-in waits for one that has ended.
- Signing in, the requests, the replies and the limits work as this page says, and so does accepting or refusing an upload. That includes reading a request's times, places and criteria, and taking a missing `max_parting` as 0.

## Running the checks
`stet prove --thorough` checks the proofs, and `stet test --thorough --scripts` runs the tests. Those compare whole searches with a plain second-by-second model, and continue them from every one of their markers. The tests in [src/scenes](src/scenes) run the whole server on a simulated network, disk and clock. These scripts try the built server:
- [real_size.py](test/real_size.py) tries it with large tracks, and when it's full.
- [real_herds.py](test/real_herds.py) compares a herd of 30 with its 435 searches, for results and speed, with and without partings.
- [real_later.py](test/real_later.py) times herds that are continued after more uploads.
- [real_load.py](test/real_load.py) fills every connection with searches, and measures the memory.
- [readme_example.py](test/readme_example.py) runs the example above.

[slow/full_size.sh](slow/full_size.sh) takes several minutes, so you run it by hand. It repeats three of those with a year of readings, with 60 days of later uploads, and with 31 million readings stored.
