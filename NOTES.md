# Notes

## Open questions
- Should the server limit how much all of its customers store together? Each one's list of tracks stays in memory, so rule 17 relies on whoever runs it allowing 64 MB for each customer who's at both limits, as README.md says. A shared limit would break rule 10, so there's none.

## Rules that must always hold
1. I'm told of every time that my two animals stayed within my distance for my minimum duration, except for partings no longer than I allow, and of nothing else.
2. No encounter is inferred across a gap longer than I allow.
3. Swapping the two animals gives me the same encounters.
4. Continuing from a marker never repeats, splits or loses an encounter, whatever was uploaded or restored meanwhile. If it can't be continued, it's refused.
5. When a marker says that a search is complete up to a time, I already have every encounter that ended before then.
6. An upload is saved whole or not at all, and one that was confirmed is never lost or changed.
7. No other customer can see or change my tracks.
8. No one customer can take the connections that the others need, and a connection that has ended never counts against me.
9. What I have stored, together with what I've deleted and is still waiting to be cleared, never exceeds my limits.
10. What another customer stores or deletes never counts toward my limits.
11. For each of its pairs, a herd search gives me exactly the encounters that `SEARCH` gives, whichever other animals are in it and in whatever order I name them.
12. Continuing a herd search from any of its markers never repeats, splits or loses an encounter of any pair, whatever has been uploaded since.
13. When a herd's marker shows a time, I already have every pair's encounters that ended before then.
14. With `max_parting` left out or 0, an encounter is an unbroken run of close seconds.
15. Every encounter begins and ends on a second in which the two animals are close.
16. Raising `max_parting` never loses anything: each encounter that I got before lies within one that I get now.
17. While I keep within the limits and read my results, I don't lose my connection because of what anyone stores or searches.

## Other rules that a user would notice
- A continued search doesn't see later uploads, since a late reading could join an encounter that was already sent to the next one.
- `SEARCH` is for one pair of animals. `HERD` is for every pair in a list, or every pair across two lists, and counts as one search.
- `HERD` checks its names and their number, then its criteria, its tracks, its id, the limit of 64 searches, and last the limit of 4. A continued herd search counts toward both limits.
- The order of the names or of the two lists makes no difference to a roll. The same animals in other pairs have another roll.
- A continued herd search goes back `max_parting` seconds for every pair, and further for the encounters that were open at its marker. Until it has found where they began, its `PROGRESS` lines repeat one marker.
- An earlier release's marker or roll doesn't say where its tracks end, so continuing it passes over their newer readings about once.
- A herd search that has given up memory for other searches on its connection doesn't get it back when they end. Canceling and continuing it does.
- A parting is time in which both animals have a position. One second without a position ends an encounter, whatever `max_parting` is (rule 2).
- While a search is inside a parting, its markers stay at the last close second, since the encounter may have ended there (rules 5 and 13).
- A fourth criterion that isn't `max_parting`, or a fifth of any kind, gets `usage`.
- A continued herd search replies with the roll that it was given, and its markers go with that roll, even one from an earlier release.
- `bad_marker` only says that a marker isn't whole if it isn't. A pair's whole marker with a roll after it is told that it takes none.
- Times are whole seconds. A finer one is refused, and not rounded.
- Customers don't share tracks. Each signs in with a token, and has animals of their own.
- A failed sign-in closes the connection, and so does any line that isn't a command, including a blank line or a second AUTH. A known command with bad arguments doesn't.
- After 30 wrong tokens, a public address is told `throttled`, and gets one more try every 2 seconds. A right token of 16 bytes or more still signs in.
- A connection with no search running is closed after 5 minutes of silence. A request has 2 minutes to arrive, and a client that reads nothing for a minute while results are waiting is dropped.
- A client may send 4 MiB ahead while it isn't reading its results. Past that, the server waits for it to read.
- A client that closes only its sending side still gets all of its results, and its connection counts toward the customer's limit until they've been sent.
- A customer's tokens all share one limit on connections. A sign-in past it isn't a wrong token, and doesn't disturb the customer's other connections.
- A sign-in that has no place waits 0.7 seconds for one, and longer while a connection that's in its way has been reset and hasn't yet left. As many of a customer's sign-ins may wait as their limit, and one more has the earliest refused at once.
- Until the server writes to a closed connection, it can't tell it from one that has closed only its sending side. So one that's closed while its upload waits for a slow disk counts until the reply has been sent.
- A connection counts for nobody until it signs in. The server keeps twice as many open as can be signed in, so with a low limit on open files it has room for three eighths of that limit. Ones that send nothing can fill it for 5 seconds, and then give way to newcomers.
- A shutdown doesn't wait for searches. They're continued from their markers.
- A search needs two different animals, and its id is free again once it has ended. Canceling one that has ended is refused with `no_search`.
- A search's first marker shows 1970-01-01T00:00:00Z, and one with nothing left to search may show 9999-12-31T23:59:59Z. Two markers in a row may show the same time.
- Deleting a track fails a running search when it next needs to read that track. One that has read enough already finishes normally.
- Another customer's marker is refused, unless you have animals of the same names whose tracks were begun and added to in the same microseconds as theirs. It then searches your own.
- A marker whose upload was lost by restoring a backup stays refused, even if the same readings are sent again. Start the search again.
- All of a deleted track's readings count until the last of them has been cleared away. A track that an earlier release deleted counts for nobody.
- Clearing begins within 5 seconds of a delete, and customers take turns, 5,000 readings at a time. So another customer's deletes can slow mine, but I don't wait for all of theirs.
- A leap second is taken as the second after it, so different places for the two are a `conflict`. So are two spellings of one place, such as longitudes 180 and -180.
- To correct a wrong reading, delete the track and upload it again.
- Between two readings on exactly opposite sides of the Earth, the animal sets off due east.
