# Notes
README.md explains the terms, and gives the protocol and the limits.

## Rules that must always hold
- A copy that has everything from an idle primary shows no lag.
- Positions on different branches are never compared as plain numbers.
- A copy that went past a branch point on the way to the current branch is never called healthy.
- Silence never looks like health, whether it's the copy's or the primary's.
- No copy is healthy, or the best of a `safe` verdict, while its cluster is in doubt, the current branch is marked as rewound, or it has a position on a branch that is. A new generation that can't be saved puts its cluster in doubt too.
- A promotion is never said to lose nothing when the copy lacks a byte that's known to be in the current history. It's `safe` only if it loses nothing, and the primary is still reporting that it has stopped.
- A node that's being heard as the current branch's primary is never `lost`.
- No priority puts a candidate above one that loses less, and a stranded, silent or rewound node is never a candidate.
- `strands` names exactly the nodes that `status` would newly call `stranded`, if that candidate were promoted at the furthest of its positions.
- A forged, malformed or stale report changes nothing. Any other refused report may raise a doubt, or mark a primary and its branch as rewound, but never changes a node's positions, a branch's end, a branch point or a date.
- Once a branch point is confirmed, it's never moved, and no crash loses it.
- A rival that has lost never becomes current.
- Dropping a branch changes no node's positions or priority, and no other branch's end or dates. A drop that's refused changes nothing, and one that's confirmed outlasts a crash.

## Other rules

### Figures
- What a deposed primary writes isn't in the current history, so it counts toward nobody's loss.
- For a `+`, a branch's primary counts as heard only if its latest report says that it's writing that branch, and the branch isn't marked as rewound. So does one that was just heard on an older generation, if the branch point is known and it tells of the bytes itself, as their primary. If a copy tells of them first, they get a `+`.
- `catch_up` is `unknown` if the pace that it would go by starts or ends at a time when the copy was past the head or the head was on a branch that's now dropped, or if the first bytes to appear since that pace began have a `+`.
- If the collector's clock is set back, a node that was heard "in the future" is silent, and a lag that began there is `unknown`. If it was heard as the current branch's primary, it's still `writing`.
- A head with no date, as of an empty log, or with one "in the future", doesn't make its primary `writing`.

### Rivals and doubts
- A rival's primary is the node in its name. Any accepted report of that node as a copy can make it lose, wherever its positions are, and even if it was never heard as the primary.
- A rival primary that goes silent still contests its generation, until an operator forgets it.
- A refused report for a cluster that doesn't exist leaves no doubt behind.
- A cluster can have a saved doubt and one over `down` at once. The first with the highest generation is shown, and each ends by itself, so a restart, or forgetting one's node, can bring the other to light.

### Rewound primaries
- A node that's refused as rewound while it isn't listed stays unlisted, and `forget-node` still succeeds for it.
- Forgetting a node keeps how far it had written. A report short of that is `rewound` again unless it's stale, even if it repeats the one that was refused.
- A doubt's generation isn't known to its cluster, and a rival's isn't higher. So neither keeps a short report as a copy from marking its branch.
- In data that an older build saved, what a branch's node said as a copy is known only from its latest report.

### Forgetting and dropping
- A forgotten node or cluster comes back with its next report. The node's last accepted stamp stays on disk until a later forget finds it too old to count.
- A branch can be dropped though it has a branch point, or a listed node's promotions name it.
- A dropped branch comes back with new dates. How far its primary had written is dropped with its end, so a shorter log isn't `rewound`.

### The protocol
- A generation, an offset or a priority is written in digits alone, so `007` is 7 and `+7` is `malformed`. A malformed priority is refused as that even if its node is missing.
- `failover` alone judges every cluster as it was when the command began.
- An operator's connection closes after 10 idle minutes, or a line of over 1,024 bytes.
