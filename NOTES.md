# Notes

## Open questions
- **Should a refused report count as hearing the primary?** It doesn't, as it doesn't for `silent`. So with memory full, a busy primary that only gets `error down` is `lost` after 10 seconds, and a copy that's stuck, and so still gets `ok`, can be the best of a `risky` verdict. Rule 17 is read as being about accepted reports.
- **Should a loss of inherited bytes mark the older branch too?** It doesn't. If 2-c starts at `1-a/600`, falls back to 400 and writes other bytes, then after a promotion from there a copy at `1-a/600` is `healthy`. Marking 1-a would catch that, but would also hold back copies that are short of the loss, and refuse a.

## Rules that must always hold
1. A copy that has everything from an idle primary shows no lag.
2. Positions on different branches are never compared as plain numbers.
3. A copy that went past a branch point on the old history is never called healthy.
4. I'm never told that a promotion loses nothing when the copy lacks something that's known to be in the current history.
5. Silence never looks like health, whether it's the copy's or the primary's.
6. A forged, malformed or stale report changes nothing. Any other refused report may raise a doubt, or mark a primary and its branch as rewound, but never changes a node's positions, a branch's end, a branch point or a date.
7. Once a branch point is confirmed, it's never moved, and no crash loses it.
8. A rival that has lost never becomes current.
9. No copy is healthy while its cluster is in doubt, or its primary is refused as rewound on the current branch.
10. I'm told `safe` only when the best candidate has every known byte of the current history, and the primary is still reporting that it has stopped.
11. No priority puts a candidate above one that loses less, and a stranded, silent or rewound node is never a candidate.
12. `strands` names exactly the nodes that `status` would newly call `stranded`, if that candidate were promoted at the furthest of its positions.
13. Dropping a branch changes no node's positions or priority, and no other branch's end or dates.
14. A `forget-branch` that's refused changes nothing, and one that's confirmed outlasts a crash.
15. A new generation that can't be saved puts its cluster in doubt, so nothing there is `healthy` or `safe`.
16. A copy with a position on a rewound branch is never `healthy`, and never the best of a `safe` verdict.
17. A node that's being heard as the current branch's primary is never `lost`.

## Other rules
README.md's "Limits" says what each of the first six costs.
- A promoted copy replays all that it has.
- A stranded copy is believed once it reports otherwise.
- Nodes share one key.
- The collector's clock is trusted not to step far back.
- A branch ends at the furthest position that any node has reported on it, since it was last dropped. A primary's lower report never brings the head back.
- Thinning may spread a `+` after an hour.
- What a deposed primary writes isn't in the current history, so it counts toward nobody's loss.
- For a `+`, a branch's primary counts as heard only if its latest report says that it's writing that branch, and the branch isn't rewound. So does one that was just heard on an older generation, if the branch point is known and it tells of the bytes itself, as their primary. If a copy tells of them first, they get a `+`.
- A rival's primary is the node in its name. Any accepted report of that node as a copy can make it lose, wherever its positions are, and even if it was never heard as the primary.
- A rival primary that goes silent still contests its generation, until an operator forgets it.
- A refused report for a cluster that doesn't exist leaves no doubt behind.
- If memory is too full even for a doubt, rule 15 outranks leaving other clusters alone, and README.md's "Limits" says which commands give `error down`.
- A cluster can have a saved doubt and one over `down` at once. The first with the highest generation is shown, and each ends by itself, so forgetting one's node can bring the other to light.
- A node that's refused as rewound while it isn't listed stays unlisted, and `forget-node` still succeeds for it.
- Forgetting a node keeps how far it had written. A report short of that is `rewound` again unless it's stale, even if it repeats the one that was refused.
- A doubt's generation isn't known to its cluster, and a rival's isn't higher. So neither keeps a short report as a copy from marking its branch.
- In data that an older build saved, what a branch's node said as a copy is known only from its latest report.
- A forgotten node or cluster comes back with its next report. The node's last accepted stamp still counts for `stale`, but only while it's within 10 seconds of the collector's clock. It stays on disk until a later forget finds it too old.
- A branch with a branch point can be dropped. Its parent may then be the current history again, so rule 3 is about the branch points that lead to the current branch.
- A branch that another branch starts from is `needed`, since that one's older bytes are dated and compared through it. A branch that only a report's promotions name can be dropped.
- A dropped branch comes back with new dates, and with no branch point until a report repeats the old one. How far its primary had written is dropped with its end, so a shorter log isn't `rewound`.
- If a drop leaves only lost rivals in the highest generation, no branch is current.
- `catch_up` is `unknown` if the pace that it would go by starts or ends at a time when the copy was past the head or the head was on a branch that's now dropped, or if the first bytes to appear since that pace began have a `+`.
- If the collector's clock is set back, a node that was heard "in the future" is silent, and a lag that began there is `unknown`. If it was heard as the current branch's primary, it's still `writing` (rule 17).
- A head with no date, as of an empty log, or with one "in the future", doesn't make its primary `writing`.
- A priority is written in digits alone, so `007` is 7 and `+7` is `malformed`. One that's malformed is refused as that even if its node is missing.
- `failover` alone judges every cluster as it was when the command began.
- An operator's connection closes after 10 idle minutes, or a line of over 1,024 bytes.
