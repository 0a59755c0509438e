# Collar Encounter Finder
A TCP server that finds when collared animals met, even though their collars record at different times. Research tools upload tracks and run several searches at once on one connection, each for a pair or a whole herd. Encounters stream out with markers, from which a stopped search can go on later.

## Running it
    stet build
    TOKENS=ann:change-me-0123456789 tmp/main --listen 127.0.0.1:7400 --data data

`TOKENS` has a `name:token` pair for each customer, separated by commas. Make each token from 16 random bytes. Tracks are saved in the `--data` folder under the customer's name, so a token can be replaced. Nothing is encrypted, so put a TLS proxy in front of it for remote clients.

## An example
An elk stands still, and a wolf walks past it between two readings. Lines with `>` are the client's, and markers are shortened.

    > AUTH change-me-0123456789
    OK
    > UPLOAD elk 2026-05-01T06:00:00Z,44.9,-110.2 2026-05-01T07:00:00Z,44.9,-110.2
    OK 2
    > UPLOAD wolf 2026-05-01T06:10:00Z,44.896,-110.2 2026-05-01T06:50:00Z,44.904,-110.2
    OK 2
    > SEARCH s1 elk wolf distance=100 min_duration=300 max_gap=3600
    OK 1970-01-01T00:00:00Z/…
    ENCOUNTER s1 2026-05-01T06:25:31Z 2026-05-01T06:34:29Z 2026-05-01T06:49:59Z/…
    DONE s1

With a calf that stays beside the elk, one herd search covers all three pairs. Its reply ends with a roll, which is shortened too.

    > UPLOAD calf 2026-05-01T06:00:00Z,44.9,-110.2 2026-05-01T07:00:00Z,44.9,-110.2
    OK 2
    > HERD h1 wolf,elk,calf distance=100 min_duration=300 max_gap=3600
    OK 1970-01-01T00:00:00Z/… gh5l8n…
    ENCOUNTER h1 2026-05-01T06:25:31Z 2026-05-01T06:34:29Z calf wolf 2026-05-01T06:34:29Z/…
    ENCOUNTER h1 2026-05-01T06:25:31Z 2026-05-01T06:34:29Z elk wolf 2026-05-01T06:34:29Z/…
    ENCOUNTER h1 2026-05-01T06:00:00Z 2026-05-01T07:00:00Z calf elk 2026-05-01T07:00:00Z/…
    DONE h1

`HERD h2 wolf elk,calf …` would leave out the calf's time with the elk.

## What an encounter is
- An animal has a position at each of its readings, and in each second between two consecutive readings that are at most `max_gap` seconds apart. It's taken to travel between them along a great circle at a steady pace. It has no position at any other time.
- Two animals are close in a second if both have a position, and those are at most `distance` meters apart in a straight line. Positions are on the WGS 84 ellipsoid, with no altitude, and are computed to within a few centimeters for gaps of up to a year.
- A parting is the seconds between two close ones, if in each of them both animals have a position and they aren't close. It's brief if it has at most `max_parting` seconds. So animals that are last close at 06:10:00, and next at 06:12:01, parted for 120 seconds.
- An encounter is an unbroken run of close seconds and brief partings, as long as it can be, whose last second is at least `min_duration` after its first. It may have any number of partings, and each is judged alone.

`max_parting` is 0 if it's left out, and any parting then ends an encounter. To allow for ten minutes:

    > SEARCH s2 elk wolf distance=100 min_duration=300 max_gap=3600 max_parting=600

A second in which either animal has no position isn't a parting, and always ends an encounter. To join across missing readings, raise `max_gap`.

## The protocol
A request is a line of words, and gets one reply, `OK …` or `ERR word explanation`, in order. [refusal.stet](src/refusal.stet) lists the words for a refusal, which changes nothing. If the disk fails, the word is `unavailable` when nothing was saved, and `unconfirmed` when it may have been.

| Request | Reply | |
|-|-|-|
| `AUTH token` | `OK` | This has to be the first line. |
| `UPLOAD animal time,latitude,longitude …` | `OK added` | Saves all of the readings or none. They may be in any order, and may fall between older ones. Repeats are ignored, and another place for the same time is a `conflict`. |
| `TRACKS` | `OK n`, and n lines of `TRACK animal readings` | |
| `DELETE animal` | `OK` | Removes the whole track. Its name can be used again at once. |
| `SEARCH id animal animal criteria` | `OK marker` | Searches the two tracks as they are now. The client chooses the id. |
| `HERD id animal,animal,… criteria` | `OK marker roll` | Searches every pair in the list, with all of the tracks as they are now. |
| `HERD id animal,… animal,… criteria` | `OK marker roll` | Searches each animal in the first list with each in the second. |
| `CANCEL id` | `OK marker` | The search sends nothing after this reply. |
| `CONTINUE id marker` | `OK marker` | Sends all that would have followed the marker. |
| `CONTINUE id marker roll` | `OK marker roll` | The same, for a herd search. |

The criteria are `distance=M min_duration=S max_gap=S`, and optionally `max_parting=S`, in any order. A request with an unknown or repeated one is refused, and a continued search keeps those that it began with.

These lines can come between replies. Each search sends its encounters in order of their last second, and a herd search then goes by the first name and the second.

| Line | |
|-|-|
| `ENCOUNTER id first last marker` | The first and last second of an encounter. |
| `ENCOUNTER id first last animal animal marker` | The same in a herd search, with the two names in the order of `TRACKS`. |
| `PROGRESS id marker` | How far the search has got. |
| `DONE id` | The search is complete. |
| `FAILED id word explanation` | It ended early, because a track was deleted (`stale_marker`) or couldn't be read (`unavailable`). |
| `BYE reason` | The server is closing the connection: `idle`, `full`, `too_long` or `shutdown`. |

**A marker** is one word, which begins with a time and a slash. Every encounter that ended before that time has been sent, on that line or earlier. One that's still open is sent later, whole, and during a parting the time stays at its last close second. Keep the marker from a search's last complete line. It works on any of that customer's connections, and after a restart, until any of its tracks is deleted or a restored backup lacks an upload that it searches. It's then refused with `stale_marker`. A continued search doesn't see readings that were uploaded after the original began.

**A roll** is one word that stands for a herd search's tracks, pairs and criteria. It's sent only in the reply, so keep it with the marker. That lets a herd's marker stay under 200 characters, and its time covers every pair. Without its own roll, whole, the marker gets `bad_marker`, with an explanation that names the roll. Continuing goes back `max_parting` seconds, and further only for the pairs that were together about then, so it's quick unless they had been for long. Readings that were uploaded later don't slow it if they're newer than the rest of their track. Others are passed over about once, and not once for each pair.

**A herd** has 2 to 100 animals in all. It's refused with `bad_name` for an empty or bad name, `same_animal` for one that's given twice, `usage` for too few, `quota` for too many, and `no_track` for the first that has no track, in that order.

**Formats and limits.** A time is RFC 3339, in whole seconds, from 1970 to 9999. Degrees are rounded to 7 decimals. An animal or an id is 1 to 64 letters, digits, dots, hyphens and underscores. A distance is 0 to 1,000,000 meters, with up to 3 decimals, `max_gap` is at least 1, and `max_parting` is 0 to 86,400. A line may have 1 MiB, an upload 5,000 readings and a connection 64 searches, of which 4 may be herd searches. A customer may store 10,000 tracks and 100 million readings.

**Deleted tracks** count toward both of those limits until the server has cleared them away, even across a restart. An upload that would fit but for them gets `ERR clearing`, and can be sent again later. One that wouldn't fit anyway gets `ERR quota`, and a `conflict` comes before either. An upload that only repeats stored readings still gets `OK 0`, and no `DELETE` is refused for this.

**Connections.** The server has room for 32 connections for each GB of its memory (`STET_MEMORY`), or fewer if it may open few files. A customer may be signed in on half of them, rounded down, and on at least one. Past that, `AUTH` gets `ERR quota the limit is N connections`, and the connection is closed. If `TOKENS` names only one customer, that customer may have them all. Several customers together can still fill the server, and a newcomer then gets `BYE full`. Either refusal may take up to a second, since the server first waits to see whether a connection that's in the way has ended.

**Memory.** All of a connection's searches share 4 MB, so a large herd may be slower once other searches have started beside it. The store's caches are limited by `STET_MEMORY` too, but its list of tracks and the top of its index are not. Those take a few MB for a customer who's at both limits, so allow at least 64 MB for each such customer.

## What's proved and what's tested
The proofs assume that nothing panics, as on an overflow, and that Stet's store and libraries do what they claim. `stet prove --list-claims` lists them.

**Searches** ([guarantees.stet](src/guarantees.stet), [search.stet](src/search.stet), [search_proof.stet](src/search_proof.stet), [marker.stet](src/marker.stet)). These are proved, as long as the search is handed its tracks' stored readings:
- A search finishes, and by then has found every encounter once, whole, and nothing else. That still holds if it's stopped, and continued from any of its own markers.
- At each marker, including the one beside an encounter, every encounter that ended before the time that it shows has been found.
- An animal has a position exactly at its readings and in gaps that are no longer than `max_gap`, and no encounter enters or crosses a longer gap.
- Every encounter begins and ends on a close second, and has no parting that's longer than `max_parting`. If that's 0, the encounters are just the unbroken runs of close seconds that last long enough.
- If `max_parting` is raised, each encounter lies within one of the new ones.
- Swapping the two animals gives the same encounters.
- A marker begins with its time, and reads back as the same search at the same place.

**Herd searches** ([herd.stet](src/herd.stet), [herd_proof.stet](src/herd_proof.stet), [thin_pages.stet](src/thin_pages.stet), [roll.stet](src/roll.stet), [herd_marker.stet](src/herd_marker.stet)). These are proved on the same terms, and with the same definition of an encounter:
- A roll has just the tracks that it was given, in order of name, and just the pairs that its one or two lists call for.
- A herd search finishes, and by then has found every encounter of each of those pairs once, whole and in order, and nothing else. So a pair's encounters don't depend on the other animals.
- From any marker, it finds just the encounters that come after that marker, including those that were open.
- At each marker, every pair's encounters that ended before the time that it shows have been found.
- A marker begins with its time, and with its roll it reads back as the same search at the same place. The same roll goes on working with a continued search's later markers.

For both kinds of search, the proofs say nothing of a forged marker, and these are only tested:
- That positions are accurate, both at readings and between them, and that times are written correctly. The proofs take the server's own word for those.
- How long a search takes to run or to continue, with or without later uploads, and that its markers' times keep up with it.
- That a damaged marker, or a damaged or wrong roll, is refused with the right explanation, and that earlier releases' markers and rolls still work.
- That a search takes all of its tracks at one moment, and that a herd's marker is under 200 characters.

**Stored tracks** ([state.stet](src/state.stet), [state_proof.stet](src/state_proof.stet)). These are proved:
- When a track is read for a search, it gives just the readings that it had when the search began, in order.
- No change that the server makes, including any that's added later, alters what an earlier marker searches. Once its track is deleted, the marker is refused for good.
- An upload doesn't make a refused marker work again, unless the clock shows the very microsecond of the upload that the marker names.
- After an upload succeeds, its track has just the readings that it had before and those that were sent. A delete removes only the track that it names.
- A deleted track's count of readings stays on record, against its own customer alone, until none of its readings is left. That a track's count is right, here and in `TRACKS`, is only tested. So is adding up the counts to keep each customer within their limits.

These proofs assume that data which an earlier release saved is consistent. Restoring a backup is only tested. The store also checks, on every change, that a reading is never altered, and is only removed after its track is deleted.

**Privacy** ([privacy.stet](src/privacy.stet)). It's proved that an upload or a delete leaves other customers' tracks as they were, and that clearing away deleted readings leaves everyone's. It's also proved that these depend only on what's stored for you: your list of tracks, your searches' first markers and encounters, and whether a delete succeeds or a marker's tracks are found.

It's only tested that other customers make no difference to what your own upload stores, to its reply, or to where `PROGRESS` lines fall. Two things aren't hidden. You can tell how busy or full the server is, as from how long `clearing` lasts. And the markers of a track that the first release saved have a number from a counter that all customers shared.

**Connections** ([admission.stet](src/admission.stet)). It's proved that no customer is counted for more connections than the limit above, nor all of them for more than the server's room, that one is refused only at that limit or when that room is used up, and that one customer's signing in or leaving never changes another's count. That the server's room is read correctly, that each connection is counted from its sign-in until it ends, and that a sign-in waits for one that has ended, are only tested.

**Only tested.** The proofs stop at [session.stet](src/session.stet), which passes the signed-in customer to the store, hands the stored readings to a search, and writes the lines. So these are only tested:
- That searches stay within their memory, so that a busy server keeps its connections.
- Signing in, the protocol, the limits, and when an upload is accepted or refused. That includes reading a request's times, places and criteria, and taking a missing `max_parting` as 0.
- That a deleted track's readings leave the disk, and that customers take turns at that.
- That an upload is saved whole or not at all, and that a confirmed one survives a crash.
- What a client is told when the disk fails, and that a search which fails that way can be continued for exactly the rest.

Whole searches are also compared with a plain second-by-second model, and continued from every one of their markers. [real_size.py](test/real_size.py) tries the built server with large tracks, and when it's full. [real_herds.py](test/real_herds.py) compares a herd of 30 with its 435 searches, for results and speed, with and without partings, and [full_size.sh](slow/full_size.sh) does that with a year of readings. [real_later.py](test/real_later.py) times herds that are continued after more uploads, and [full_size.sh](slow/full_size.sh) does that with 60 days of them. [real_load.py](test/real_load.py) fills every connection with searches and measures the memory, and [full_size.sh](slow/full_size.sh) does that with 31 million readings stored.
