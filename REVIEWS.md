# Reviews

## 2027-01-08, of acd7946
One bug was found, and it isn't in `forget-branch`. Each case below was run on the built server, in a fresh cluster x. "P a X" is a's signed report as a primary with X for all three positions, followed by any promotions, and "R a X" is the same as a copy. Each gets `ok` unless it says otherwise.

### What was tried
- **Drops:** most of the ticket's cases, odd branch names, a drop with memory full, and one on data that the build before `forget-branch` wrote. Two operators dropped a branch for 30 seconds while a node kept bringing it back.
- **Failovers:** a switchover that's called off, a crash, rivals, doubts and rewound primaries, some of them across a kill.
- **Input:** the largest offsets and generations, wild stamps, names that begin alike, empty, oversized, forged and repeated datagrams, wrong tokens, and a command that's cut off before its newline.
- **Times:** 1,224 thinned dates against the real times (at worst 4.6% of their age early, and none late), and `lag` and `catch_up` against known speeds.
- **The store:** a second process on it, a link to it, and a journal cut short. The second process and the cut journal were refused.
- **Size:** `failover` took 0.2 s for 30,000 small clusters, and 2.4 s with 20 more of 1,000 branches and 100 nodes each.

A step of the collector's clock, a full disk and a power cut weren't tried.

### Bug: a primary that stops, loses bytes and starts again isn't refused as `rewound`
**Input.** a stops as in step 2 of README.md's planned switchover, and comes back 10 bytes short:

1. P a `1-a/600`.
2. R a `1-a/620`. Its WRITTEN is the end of its log.
3. R b `1-a/620`.
4. P a `1-a/610`.
5. P a `1-a/620`, with 10 other bytes than b has.
6. R a `1-a/620`.

**The right answer.** Steps 4 and 5 get `error rewound`, b is `orphaned`, and no verdict is `safe`. README.md gives that error when "a primary has written less than it said before", and a itself said 620, on its own branch. If step 2 is P a `1-a/620`, step 4 does get that error.

**What it did.** Every report got `ok`. After step 5, `status x` has `b healthy lag=0.000 lag_bytes=0 catch_up=0.000 loss=0.000 loss_bytes=0`, though b holds 10 bytes that a has replaced. After step 6, `failover x` is `safe best=b primary=a:stopped` with `loss_bytes=0`, though promoting b loses a's last 10 bytes.

### For the owner to decide
These follow the rules as written, but could hurt a user. The first two weren't named anywhere, and the rest are in README.md or NOTES.md.

1. **Should a promotion from a rewound branch make its copies healthy again?** P a `1-a/600`. R b `1-a/600`. R c `1-a/500`. P a `1-a/500` is `error rewound`. a writes 100 other bytes, and c follows it: R c `1-a/600`. `failover x` is `risky`, with `loss_bytes=0` and `strands=-` for both b and c. After P c `2-c/600` `2-c=1-a/600`, b is `healthy` with no lag, though its last 100 bytes differ from c's. After R c `2-c/600`, it's `safe best=b`. Positions can't show which 100 bytes a copy has, but nothing warns of it any longer.
2. **Should other signs that a primary lost bytes count?** After P a `1-a/600` and R b `1-a/600`, a gives WRITTEN as `1-a/500`, either as a copy, or as a primary with its clock 20 seconds slow (`error clock`). A node that's restarting could do either. Once it has written other bytes, P a `1-a/600` is accepted, and b is `healthy`.
3. **Should a drop free the branch's name?** P a `1-a/600`. R c `2-c/500` `2-c=1-a/500`, by mistake. R c `1-a/600`. Drop `2-c`. When c is really promoted, P c `2-c/600` `2-c=1-a/600` is `error conflict` and every node is `unknown`, in the middle of a failover. `history x` no longer shows that the name is taken.
4. **Should the real branch stay lost once its rival is dropped?** P a `1-a/600`. P c `1-c/500`, by mistake. a pauses and goes on: R a `1-a/600`, P a `1-a/600`. R c `1-a/600`. Drop `1-c`. The only branch has its primary but isn't current, so every node is `unknown` until a promotion or `forget-cluster`. A planned switchover ends the same way if a dead rival primary is still listed.
5. **Should a drop take back the end that its branch point gave?** P a `1-a/600`. R b `1-a/600`. R c `9-c/900` `9-c=1-a/900`. R c `1-a/600`. Drop `9-c`. b has everything from an idle primary, yet shows `lag_bytes=300` and a growing lag. When a steps down at 600, it isn't `stopped`, so nothing is `safe`.
6. **Should a real promotion be droppable without a warning?** P a `1-a/600`. R c `1-a/600`. P b `2-b/900` `2-b=1-a/500`. Forget b, and drop `2-b`. c goes from `stranded` to `healthy` with `loss_bytes=0`. Nor is b refused if it then comes back with a shorter log.
7. **Should a replay be able to undo a recovery?** After the ticket's case 1, anyone who captured c's `9-c/500` datagram sends it again, over 10 seconds later. That takes no key. It's `error clock`, and every node is `unknown refused=c:clock`, even after c's next report. The cure is `forget-node x c`, which resets c's priority.
8. **Should a doubt outlast a wrong generation?** P a `1-a/600`. R d `1-a/600`. P b `2-b/600` `2-b=1-a/500` is `error clock`. R c `9-c/5` ends the doubt. R c `1-a/600`. Drop `9-c`. d is `healthy`, 100 bytes past b's branch point, until b's next report.
9. **Should a refused rival raise a doubt?** P b `2-b/600` `2-b=1-a/500`. R d `2-b/600`. P c `2-c/600` `2-c=1-a/500` is `error clock`. d stays `healthy`, and nothing shows that there are two primaries.
10. **Should a copy be healthy past its primary?** P a `1-a/600`. R b `1-a/700`. However often a repeats 600, b is `healthy`, and a copy that has all of a's log shows `lag_bytes=100`.

## 2027-01-08, of f97f7b0
One more bug was found. The code is the same as in the review above, so its bug and gaps still stand, and aren't repeated. Cases are written in the same way, and each was run on the built server.

### What was tried
- **A full store:** memory filled by new clusters and by a busy fleet's dates, and writes and syncs that were made to fail. The store recovered by itself once the disk did.
- **The collector's clock:** steps back of 1 second to an hour, with and without the nodes' clocks, and a jump of a year and back.
- **Restarts:** 12 kills and shutdowns during 450,000 reports lost no confirmed end. Data from the builds b62144d and 887f066 opened with the same history and dates.
- **Load:** bursts of 2,000 datagrams, 50,000 commands sent at once, an operator who never reads, and 200 `status` commands on the largest cluster, which held up a report by at most 0.4 s.
- **Input:** shortened and lengthened signatures, odd keys, CRLF, tabs, leading zeros, lines at the size limit, an empty log, `--max-lag 0s`, and a second collector on the same ports.

A power cut wasn't tried, and the full disk was injected errors, not a real one. README.md's "What's proved" wasn't gone through again.

### Bug: with memory full, a copy past a branch point stays `healthy`, and a second promotion is `safe`
**Input.** Start it with `STET_MEMORY=32M`. Have 12,000 other clusters each report a growing primary every second, which fills it in about 50 seconds. Meanwhile, these repeat every second:
- In x: P a `1-a/600`, R d `1-a/600` and R b `1-a/500`.
- In y, which is ready for a switchover: R a `1-a/600` (after one P a `1-a/600`), R d `1-a/600` and R b `1-a/600`.

Then, 20 seconds after the first `error down`, b is promoted in both. a and d go on as before, and b repeats P b `2-b/900` `2-b=1-a/500` in x, and P b `2-b/900` `2-b=1-a/600` in y.

**The right answer.** b's reports may get `error down`, but then d isn't `healthy` in x, and y isn't `safe`. d is 100 bytes past the branch point in x, and SPEC.md says that such a copy is never called healthy. In y, b is already writing, so promoting d makes a second primary and loses 300 bytes. The collector reads a signed report of this every second, and one that's refused as `clock` or `full` puts the cluster in doubt. README.md's "What's proved" says that a promotion which only refused reports tell of raises a doubt if its generation is new.

**What it did.** For the whole minute that this ran, b's promotion was never accepted, while a and d still got `ok`. So they didn't go silent, and no line had `refused=`. b was only `silent`. `status x` had `a primary` and `d healthy lag=0.000 lag_bytes=0 catch_up=0.000 loss=0.000 loss_bytes=0`. `failover y` was `safe best=d primary=a:stopped`, with `loss_bytes=0`. Only the log and the replies to nodes, which needn't read them, said that memory was full. With memory only just full, the promotion can get in after a second or so.

### For the owner to decide
These follow the rules as written, but could hurt a user. They're numbered on from the ten above.

11. **Should a `conflict` over the current branch raise a doubt?** P a `1-a/600`. R d `1-a/600`. R c `1-a/500` `2-b=1-a/600`, by mistake. The real primary's P b `2-b/700` `2-b=1-a/500` is `error conflict`, as is a copy's report that repeats it. Nothing in `status` or `failover` shows that, and d is the best candidate with `loss_bytes=0`, though it's 100 bytes past the real branch point. Dropping `2-b` doesn't let b in.
12. **Should forgetting a rewound primary let a failover be `safe`?** P a `1-a/600`. R b `1-a/600`. P a `1-a/500` is `error rewound`. a writes other bytes and stops: R a `1-a/600`. The verdict is `risky`. After `forget-node x a` and a's next report, it's `safe`. That command is also README.md's cure for a doubt and for `error needed`, where the operator doesn't mean that the `rewound` was mistaken.
13. **Should a refused report end `stopped`?** P a `1-a/600`. R a `1-a/600`. R b `1-a/600`. a starts again with a slow clock, so P a `1-a/900` is `error clock`. It's still `safe best=b`, until a is silent.
14. **Should a small step of the clock make a live primary `lost`?** P a `1-a/600`. R b `1-a/600`. 1.5 seconds later, P a `1-a/700`. The collector's clock goes back 1 second. P a `1-a/800`. The verdict is `risky best=b primary=a:lost` in place of `hold`, until the clock catches up. A script that acts on `risky` would shut off a good primary.
15. **Should a lag that begins after a step back be short too?** P a `1-a/600`. R b `1-a/600`. Every clock goes back 90 seconds, so reports are `stale`, and the operator forgets both nodes to cure that. P a `1-a/600`, then P a `1-a/700`, and b stays at 600. b is `unknown` for 90 seconds, and then `healthy lag=3.026` when it's 93 seconds behind. README.md warns only of a lag that spans the step.
16. **Should a primary that's heard as one ever be `lost`?** P a `1-a/500`. P b `2-b/500 1-a/520 1-a/500` `2-b=1-a/500`, where b's RECEIVED is left from before its promotion. R c `2-b/500`. Both repeat. After 10 idle seconds c is `healthy`, yet b is `stranded`, and the verdict is `risky best=c primary=b:lost`.
17. **Should a doubt outlast the first node that raised it?** P a `1-a/600`. R d `1-a/600`. R c `2-b/600` `2-b=1-a/500`, and then the same from b as the primary, are each `error clock`. After `forget-node x c`, d is `healthy`, until b's next report.
18. **Should a failing disk hide a rewound primary?** P a `1-a/600`. R a `1-a/600`. R d `1-a/600`. While writes fail, P a `1-a/500` is `error down`, and the verdict stays `safe`. Once the disk is back, P a `1-a/600` with other bytes is accepted, and d is `healthy`.
19. **Should there be a way past 1,000 real promotions?** The next is `error full`, and every node is `unknown`. Each old branch is `needed` by the one after it, so the only way to make room is `forget-cluster`.
20. **Should thinning shrink `loss`?** a writes every second for a minute. c lacks 48 of those seconds, up to b's branch point, and shows `loss=48.237`. After another promotion an hour later, with no new writes, it shows `loss=0.000 loss_bytes=4800`, with no `+`.
21. **Should `clusters` and `failover` say why they fail?** With `STET_MEMORY=64M`, `failover` for 200,000 clusters resets the connection with no `error` line, before memory is full. At 300,000 so does `clusters`, which is how an operator would find what to forget.
22. **Should `-` be a node's name?** P a `1-a/600`. R - `1-a/600`. The verdict is `hold best=-`, and `best=-` otherwise means that there's no candidate.
