# Notes

## Open questions
- **What does promoting a copy keep?** We take it that a copy replays all that it has before it takes over. So lag is measured from what it has applied, and loss from the furthest of its three positions.
- **Which history is current if two copies are promoted at once?** We don't guess. Nobody is healthy until just one of them still says that it's the primary, or a later promotion outranks both.
- **Can a stranded copy recover?** Yes. It's judged by its latest report, so we believe one that says it has been rewound or rebuilt.

## Rules that must always hold
1. A copy that has everything from an idle primary shows no lag.
2. Positions on different branches are never compared as plain numbers.
3. A copy that went past a branch point on the old history is never called healthy.
4. I'm never told that a promotion loses nothing when the copy lacks something that's known to be in the current history.
5. Silence never looks like health, whether it's the copy's or the primary's.
6. A late, repeated or forged report changes nothing.
7. Once a branch point is confirmed, it's never moved, and no crash loses it.
