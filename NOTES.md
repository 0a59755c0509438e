# Notes

## Rules that must always hold
1. I'm told of every time that two of my animals stayed within my distance for my minimum duration, except for partings no longer than I allow, and of nothing else. Each such encounter begins and ends on a second in which they're close.
2. No encounter is inferred across a gap longer than I allow.
3. A pair's encounters are the same whichever animal I name first, whether I ask by `SEARCH` or by `HERD`, and whichever other animals are in the herd.
4. Raising `max_parting` never loses anything: each encounter that I got before lies within one that I get now.
5. Continuing a search of either kind from any of its markers never repeats, splits or loses an encounter, whatever was uploaded or restored meanwhile. If it can't be continued, it's refused.
6. When a marker shows a time, I already have every encounter that ended before then, for every pair in its search.
7. An upload is saved whole or not at all, and one that was confirmed is never lost or changed.
8. No other customer can see or change my tracks.
9. What I have stored, together with what I've deleted and is still waiting to be cleared, never exceeds my limits. Nothing of another customer's counts toward them, so there's no limit on what all customers store together.
10. No one customer can take the connections that the others need, and a connection that has ended never counts against me.
11. While I keep within the limits and keep up with my results, I don't lose my connection because of what anyone stores or searches, so long as the server has the memory that README.md asks for.

## Other rules that a user would notice

### Readings and tracks
- A time with a fraction of a second is refused, and not rounded.
- A leap second is taken as the second after it, so different places for the two are a `conflict`. So are two spellings of one place, such as longitudes 180 and -180.
- To correct a wrong reading, delete the track and upload it again.
- Between two readings on exactly opposite sides of the Earth, the animal sets off due east.
- All of a deleted track's readings count until the last of them has been cleared away. A track that was deleted before the server recorded whose it was (saved/0004) counts for nobody.
- Clearing begins within 5 seconds of a delete, and customers take turns, 5,000 readings at a time. So another customer's deletes can slow mine, but I don't wait for all of theirs.

### Searches
- `SEARCH` checks that its animals differ, then its names, its criteria, its tracks, whether its id is in use, and the limit of 64 searches.
- `HERD` checks its names and their number, then its criteria, its tracks, whether its id is in use, the limit of 64 searches, and last the limit of 4. A continued herd search counts toward both limits.
- A search's id is free again once it has ended.
- Deleting a track fails a running search when it next needs to read that track. One that has read enough already finishes normally.
- A herd search that has given up memory for other searches on its connection doesn't get it back when they end. Canceling and continuing it does.
- A shutdown doesn't wait for searches. They're continued from their markers.

### Markers and rolls
- A search's first marker shows 1970-01-01T00:00:00Z, and one with nothing left to search may show 9999-12-31T23:59:59Z. Two markers in a row may show the same time.
- Until a continued herd search has found where its open encounters began, its `PROGRESS` lines repeat one marker.
- The order of the names or of the two lists makes no difference to a roll. The same animals in other pairs have another roll.
- A continued herd search replies with the roll that it was given, and its markers go with that roll, however old it is.
- A marker or a roll from before they said where their tracks end (saved/0007) passes over those tracks' newer readings about once when it's continued.
- The explanation of `bad_marker` only says that a marker isn't whole if it isn't, and otherwise names the roll.
- Another customer's marker is refused, unless you have animals of the same names whose tracks were begun and added to in the same microseconds as theirs. It then searches your own.
- A marker whose upload was lost by restoring a backup stays refused, even if the same readings are sent again.

### Connections
- A blank line or a second `AUTH` isn't a command, so it closes the connection. A known command with bad arguments doesn't.
- After 30 wrong tokens, a public address is told `throttled`, and gets one more try every 2 seconds. A right token of 16 bytes or more still signs in.
- A connection with no search running is closed after 5 minutes of silence. A request has 2 minutes to arrive.
- A client may send 4 MiB ahead while it isn't reading its results. Past that, the server waits for it to read.
- A client that closes only its sending side still gets all of its results, and its connection counts toward the customer's limit until they've been sent.
- Until the server writes to a closed connection, it can't tell it from one that has closed only its sending side. So one that's closed while its upload waits for a slow disk counts until the reply has been sent.
- A customer's tokens all share one limit on connections. A sign-in past it isn't a wrong token, and doesn't disturb the customer's other connections.
- A sign-in that has no place waits 0.7 seconds for one, and longer while a connection that's in its way has been reset and hasn't yet left. As many of a customer's sign-ins may wait as their limit, and one more has the earliest refused at once.
- A wrong token gets `ERR unauthorized`, even when the server is full.
- A connection counts for nobody until it signs in. The server keeps twice as many open as can be signed in, so with a low limit on open files it has room for three eighths of that limit. Ones that send nothing can fill it for 5 seconds, and then give way to newcomers.
