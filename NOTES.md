# Notes

## Open questions
SPEC.md is a brief, so these were decided here.
- **Should a continued search see readings that were uploaded after it began?** It doesn't. A late reading can fill a gap behind the marker and join an encounter that was already sent to the next one, so a search keeps the tracks as they were when it began.
- **Is a search for one pair of animals, or for a herd?** One pair, since the spec speaks of "the two animals". A tool starts a search for each pair that it wants.
- **May a brief parting be joined into one encounter?** No. One second apart, or without a position, ends an encounter.
- **Do any collars need times finer than a second?** Such a reading is refused, and not rounded.
- **Do customers share tracks?** No. Each signs in with a token, and has animals of their own.

## Rules that must always hold
1. I'm told of every time that my two animals stayed within my distance for my minimum duration, and of nothing else.
2. No encounter is inferred across a gap longer than I allow.
3. Swapping the two animals gives me the same encounters.
4. Continuing from a marker never repeats, splits or loses an encounter, whatever was uploaded meanwhile.
5. When a marker says that a search is complete up to a time, I already have every encounter that ended before then.
6. An upload is saved whole or not at all, and one that was confirmed is never lost or changed.
7. No other customer can see or change my tracks.
