# Reviews

## 2027-01-08, of acd7946
One bug was found, and it isn't in `forget-branch`. Each case below was run on the built server, in a fresh cluster x. "P a X" is a's signed report as a primary with X for all three positions, followed by any promotions, and "R a X" is the same as a copy. Each gets `ok` unless it says otherwise.

### What was tried
- **Drops:** most of the ticket's cases, odd branch names, a drop with memory full, and one on data that the build before `forget-branch` wrote. Two operators dropped a branch for 30 seconds while a node kept bringing it back.
- **Failovers:** a switchover that's called off, a crash, rivals, doubts and rewound primaries, some of them across a kill.
- **Input:** the largest offsets and generations, wild stamps, names that begin alike, empty, oversized, forged and repeated datagrams, wrong tokens, and a command that's cut off before its newline.
- **Times:** 1,224 thinned dates against the real times (at worst 4.6% of their age early, and none late), and `lag` and `catch_up` against known speeds.
- **The store:** a second process on it, a link to it, and a journal cut short. The second process and the cut journal were refused.
- **Size:** `failover` took 0.2 s for 30,000 small clusters, and 2.4 s with 20 more of 1,000 branches and 100 nodes each.

A step of the collector's clock, a full disk and a power cut weren't tried.

### Bug: a primary that stops, loses bytes and starts again isn't refused as `rewound`
**Input.** a stops as in step 2 of README.md's planned switchover, and comes back 10 bytes short:

1. P a `1-a/600`.
2. R a `1-a/620`. Its WRITTEN is the end of its log.
3. R b `1-a/620`.
4. P a `1-a/610`.
5. P a `1-a/620`, with 10 other bytes than b has.
6. R a `1-a/620`.

**The right answer.** Steps 4 and 5 get `error rewound`, b is `orphaned`, and no verdict is `safe`. README.md gives that error when "a primary has written less than it said before", and a itself said 620, on its own branch. If step 2 is P a `1-a/620`, step 4 does get that error.

**What it did.** Every report got `ok`. After step 5, `status x` has `b healthy lag=0.000 lag_bytes=0 catch_up=0.000 loss=0.000 loss_bytes=0`, though b holds 10 bytes that a has replaced. After step 6, `failover x` is `safe best=b primary=a:stopped` with `loss_bytes=0`, though promoting b loses a's last 10 bytes.

### For the owner to decide
These follow the rules as written, but could hurt a user. The first two weren't named anywhere, and the rest are in README.md or NOTES.md.

1. **Should a promotion from a rewound branch make its copies healthy again?** P a `1-a/600`. R b `1-a/600`. R c `1-a/500`. P a `1-a/500` is `error rewound`. a writes 100 other bytes, and c follows it: R c `1-a/600`. `failover x` is `risky`, with `loss_bytes=0` and `strands=-` for both b and c. After P c `2-c/600` `2-c=1-a/600`, b is `healthy` with no lag, though its last 100 bytes differ from c's. After R c `2-c/600`, it's `safe best=b`. Positions can't show which 100 bytes a copy has, but nothing warns of it any longer.
2. **Should other signs that a primary lost bytes count?** After P a `1-a/600` and R b `1-a/600`, a gives WRITTEN as `1-a/500`, either as a copy, or as a primary with its clock 20 seconds slow (`error clock`). A node that's restarting could do either. Once it has written other bytes, P a `1-a/600` is accepted, and b is `healthy`.
3. **Should a drop free the branch's name?** P a `1-a/600`. R c `2-c/500` `2-c=1-a/500`, by mistake. R c `1-a/600`. Drop `2-c`. When c is really promoted, P c `2-c/600` `2-c=1-a/600` is `error conflict` and every node is `unknown`, in the middle of a failover. `history x` no longer shows that the name is taken.
4. **Should the real branch stay lost once its rival is dropped?** P a `1-a/600`. P c `1-c/500`, by mistake. a pauses and goes on: R a `1-a/600`, P a `1-a/600`. R c `1-a/600`. Drop `1-c`. The only branch has its primary but isn't current, so every node is `unknown` until a promotion or `forget-cluster`. A planned switchover ends the same way if a dead rival primary is still listed.
5. **Should a drop take back the end that its branch point gave?** P a `1-a/600`. R b `1-a/600`. R c `9-c/900` `9-c=1-a/900`. R c `1-a/600`. Drop `9-c`. b has everything from an idle primary, yet shows `lag_bytes=300` and a growing lag. When a steps down at 600, it isn't `stopped`, so nothing is `safe`.
6. **Should a real promotion be droppable without a warning?** P a `1-a/600`. R c `1-a/600`. P b `2-b/900` `2-b=1-a/500`. Forget b, and drop `2-b`. c goes from `stranded` to `healthy` with `loss_bytes=0`. Nor is b refused if it then comes back with a shorter log.
7. **Should a replay be able to undo a recovery?** After the ticket's case 1, anyone who captured c's `9-c/500` datagram sends it again, over 10 seconds later. That takes no key. It's `error clock`, and every node is `unknown refused=c:clock`, even after c's next report. The cure is `forget-node x c`, which resets c's priority.
8. **Should a doubt outlast a wrong generation?** P a `1-a/600`. R d `1-a/600`. P b `2-b/600` `2-b=1-a/500` is `error clock`. R c `9-c/5` ends the doubt. R c `1-a/600`. Drop `9-c`. d is `healthy`, 100 bytes past b's branch point, until b's next report.
9. **Should a refused rival raise a doubt?** P b `2-b/600` `2-b=1-a/500`. R d `2-b/600`. P c `2-c/600` `2-c=1-a/500` is `error clock`. d stays `healthy`, and nothing shows that there are two primaries.
10. **Should a copy be healthy past its primary?** P a `1-a/600`. R b `1-a/700`. However often a repeats 600, b is `healthy`, and a copy that has all of a's log shows `lag_bytes=100`.
