# How Far Behind Each Replica

This server tells the operators of a database service how far behind each copy of a database is, and which copy to promote when the primary fails. Every node reports over UDP how far it has got in the primary's log of changes. The server, which this page calls the collector, keeps each cluster's history on disk and notes when each part of the log appeared. So it can give a copy's lag in seconds, when it should catch up, and what promoting it would lose. It only gives advice, and never promotes or stops a node.

## How a log branches
When a copy is promoted, it keeps the log as far as it had it, and writes its own bytes from there on. The old primary may have written other bytes past that place, so a count of bytes alone doesn't say what a node has.

    1-a  ──────────┬── 520
                  500
    2-b            └────────────── 900

- A **branch** is the log as one primary wrote it. It's named for a **generation** and that node, as in `2-b`. Each promotion takes a higher generation than any before it, and the highest is normally the **current** branch.
- A **position** is a branch and a count of bytes from the very start of the log, as in `2-b/900`. A branch ends at the furthest position that any node has reported on it.
- A **branch point** is the position at which a new branch left an older one. Above, b was promoted at `1-a/500`.
- The **head** is the end of the current branch, here `2-b/900`. The **current history** is all the bytes that lead up to it.
- A node is **stranded** if it went past a branch point on the old branch, as a did by 20 bytes. It can't follow the new primary until those bytes are undone or it's rebuilt.

## Running it
This builds the collector, plays the promotion above, and asks how each node stands. Run it in bash, from the project's folder.

```bash
stet build
export REPORT_KEY=$(openssl rand -hex 16)  # The nodes sign with this. It needs 16 bytes or more.
TOKEN=$(openssl rand -hex 16)              # TOKENS lists operators as name:token,name:token.
DATA=$(mktemp -d)                          # Each run of this example starts with no history.
TOKENS=ann:$TOKEN tmp/main --reports 127.0.0.1:7400 --listen 127.0.0.1:7401 --data "$DATA" &
sleep 1

report() {
  body="shop $1 $(date +%s%3N) $2"
  signature=$(printf %s "$body" | openssl dgst -sha256 -hmac "$REPORT_KEY" -r | cut -c1-64)
  printf %s "$signature $body" > /dev/udp/127.0.0.1/7400
}

report a "primary 1-a/520 1-a/520 1-a/520"
report b "primary 2-b/500 2-b/500 2-b/500 2-b=1-a/500"  # b is promoted, 20 bytes short of a.
report b "primary 2-b/900 2-b/900 2-b/900 2-b=1-a/500"
report c "replica 1-a/500 1-a/500 1-a/500"
sleep 1
report c "replica 2-b/900 2-b/900 2-b/600 2-b=1-a/500"
sleep 1

exec 3<> /dev/tcp/127.0.0.1/7401
printf 'auth %s\nstatus shop\n' "$TOKEN" >&3
head -5 <&3
exec 3>&-
kill $! && wait $!
rm -r "$DATA"
```

Besides the build's messages and the collector's log, it prints these lines, with slightly different times:

    ok 0
    ok 3
    a stranded stranded_bytes=20 loss=0.000 loss_bytes=400
    b primary
    c healthy lag=2.012 lag_bytes=300 catch_up=3.021 loss=0.000 loss_bytes=0

So c has received all of the log, and promoting it would lose nothing. But it has yet to apply 300 bytes, the oldest of which has waited 2 seconds. In a failover, you would send `failover shop` to learn [which copy to promote](#choosing-a-copy-to-promote).

In real use, give `--data` a folder that lasts, or leave it out to use `data`. `--max-lag` sets the most lag that a healthy copy may have, which is 30s by default. Neither port is encrypted, so keep them on a private network.

## What's proved, and what's only tested
Stet proves these main rules of the code, for every input. `stet prove --list-claims` lists every claim, including those on why a report is refused and on what an operator's change leaves alone.

- **A copy that has applied everything shows no lag,** however long the primary has been idle.
- **A copy that went past a branch point on the way to the current branch is never called healthy.** Two positions count as sharing just the bytes that were written on the same branch, and aren't compared if no known promotions connect them.
- **Silence never looks like health.** A healthy copy's lag is within `--max-lag`, and both it and the primary have had a report accepted in the last 10 seconds. No copy is healthy while its cluster is [in doubt](#doubts) over a promotion, or while it or the head is on a branch that's [marked as rewound](#rewound-primaries).
- **The bytes that a copy lags by, and that promoting it would lose, are counted exactly,** as far as the current history has been reported.
- **A failover is called safe just when** the primary is still reporting that it has [stopped](#choosing-a-copy-to-promote), and the best candidate has every byte up to the head and no position on a rewound branch. A primary that's being heard as the current one is never called lost.
- **No priority puts a candidate above one that loses less,** and a stranded, silent or rewound node is never a candidate. The nodes that a candidate is said to strand are just those that promoting it would.
- **The branches, their ends and their branch points are just those that accepted reports told of,** less what an operator has removed. A report that's refused as faulty changes none of them, nor any position or date. Short of forgetting the cluster, nothing moves a branch point.
- **No report is read or answered without a valid signature, and no command runs without a valid token.** A report gets `ok` only if the store said that it was saved.

The proofs start from a report that has been parsed, and end at an answer that has yet to be printed. They trust the store to save a change whole or not at all, and to read it back unchanged. They also trust that every promotion is reported, that a primary never rewrites bytes unnoticed, that a branch which you drop was a mistake, and that the collector's clock isn't set back. Where one of those fails, a copy can wrongly be called healthy, or a failover safe, as [the limits](#limits) describe.

These are only tested:

- Each byte gets the right date, and so each figure in seconds is right.
- The other healths and verdicts are chosen correctly, and a rival promotion loses when it should.
- A doubt that couldn't be saved is held in memory until it ends.
- A confirmed change survives a crash or a power cut.
- The protocol's text is read and written correctly, and its limits on size are kept.

The tests compare the collector with models whose nodes hold real logs, run it on a simulated network and disk that fail, and try the built server at its largest sizes and with its memory full. `stet test --scripts` runs them. The rest of this page is the reference.

## Reports
Each node sends one datagram about every second, even when it's idle:

    SIGNATURE CLUSTER NODE UNIX_MS primary|replica WRITTEN RECEIVED APPLIED [PROMOTION...]

- The **signature** is the HMAC-SHA-256, in hex, of all that follows the first space. A datagram with a wrong one, or of over 8,192 bytes, gets no reply.
- A **name** is 1 to 64 letters, digits, `-`, `_` and `.`.
- WRITTEN, RECEIVED and APPLIED are positions. A primary's WRITTEN is what's safely on its disk, on its own branch. It should repeat that for the other two.
- A **promotion** is a branch and its branch point, as in `2-b=1-a/500`. Datagrams get lost, so every node should repeat the latest few that it knows in every report.

The reply is `ok` once the report is on disk. A node needn't wait for it. Otherwise it's `error` and one of these. After `down`, the report may have been saved. After the others it hasn't, though what [a refusal leaves behind](#when-a-promotion-goes-wrong) is on disk.

| Error | Meaning |
|-|-|
| `malformed` | It isn't a report as described above. |
| `clock` | UNIX_MS is over 10 seconds from the collector's clock. |
| `stale` | UNIX_MS isn't later than in this node's last accepted report. If the node or its cluster has been forgotten, that stamp counts only while it's within 10 seconds of the collector's clock. |
| `conflict` | It gives a branch a different branch point than before. |
| `rewound` | A primary has written less than it gave as WRITTEN on this branch before, as the primary or as a copy, or the branch is [marked as rewound](#rewound-primaries). It has to start a new branch. |
| `full` | The cluster would have over 100 nodes or 1,000 branches. |
| `down` | It couldn't be saved. |

## Commands
Each is one line, and the first must be `auth TOKEN`. The reply is `ok N` and N lines, or else `error missing`, `error needed` or `error down`. After `error denied`, `error busy` or `error malformed`, the connection closes.

| Command | Result |
|-|-|
| `clusters` | The clusters' names. |
| `status CLUSTER` | Each node's health and figures, from its latest report. |
| `history CLUSTER` | Each branch, where it began and ends, and whether it's current. |
| `date CLUSTER POSITION` | When the log was first known to have reached that position. |
| `failover CLUSTER` | [Which copy to promote](#choosing-a-copy-to-promote), and whether it's safe now. It changes nothing. |
| `failover` | Each cluster's name and verdict line, in `clusters` order. |
| `priority CLUSTER NODE N` | Sets how much you'd like a listed node promoted, from 0 (never) to 100. It's 50 at first, and again once the node or its cluster is forgotten. Like a removal, it's logged with your name, and confirmed once it's on disk. |
| `forget-node CLUSTER NODE` | Stops listing a retired node, and lifts what its refused reports left behind. |
| `forget-branch CLUSTER BRANCH` | Takes [a branch that was reported by mistake](#dropping-a-branch), and its dates, out of the history. |
| `forget-cluster CLUSTER` | Removes a cluster and its history. |

### Health and figures
A node's health is the first of these that fits:

| Health | Meaning |
|-|-|
| `rewound` | It was refused as `rewound`, and no report of its own has been accepted since. It has no figures. |
| `stranded` | It has written, received or applied past a branch point, on an abandoned history. |
| `silent` | It hasn't been heard for over 10 seconds. |
| `unknown` | A branch point hasn't been reported yet, or no branch is current. It has no figures. |
| `primary` | It's writing the current history. |
| `deposed` | It says that it's the primary, but of an older branch. |
| `orphaned` | The current primary is silent, has stepped down or is refused as `rewound`, and may have written more than anyone has reported. |
| `lagging` | Its lag is over `--max-lag`. |
| `unknown` | It lacks bytes whose age isn't known, so its lag may be over that. Or it has a position on a branch that's [marked as rewound](#rewound-primaries). |
| `healthy` | None of the above. |

| Figure | Meaning |
|-|-|
| `lag`, `lag_bytes` | The age in seconds of the oldest byte that it hasn't applied, and how many there are. |
| `catch_up` | The seconds until it's level, if it and the primary keep their pace, measured over at most the 10 seconds before its latest report. It's `never` if it isn't gaining, and `unknown` if there's no pace to go by, as just after either has been silent. |
| `loss`, `loss_bytes` | The part of the current history that it doesn't have in any form, and promoting it would lose. `loss` is the seconds from the first such write to the last, so it's 0 for a single write. Only `loss_bytes=0` means that nothing known is lost. |
| `stranded_bytes` | How far it went past the branch point. |

A byte's date is when the collector first heard of it, so times are as fine as the reports are frequent. Old dates are thinned, which makes one earlier by at most 5% of its age. A `+` after a time, or `or earlier` after a date, means that the node that wrote those bytes may not have been heard at the time, so they may be much older. Thinning never takes that away. Once bytes are over an hour old, it may give them the date of such bytes just before them, along with its `+`.

## Choosing a copy to promote
`failover CLUSTER` gives a verdict, then the candidates, best first, then the other listed nodes in `status` order:

    VERDICT best=NODE primary=NODE:STATE
    NODE candidate loss=S loss_bytes=N replay_bytes=N strands=NODE,NODE priority=N
    NODE excluded health=HEALTH priority=N

With no candidate it's `best=-`, and with no current branch, `primary=-`. In doubt, the verdict's line ends with `refused=NODE:ERROR`.

The **primary** is the node in the current branch's name, listed or not. Its state is the first of these that fits:

| State | Meaning |
|-|-|
| `rewound` | That branch is marked as rewound. |
| `stopped` | Its health is `orphaned`, and its WRITTEN is the current branch's end, named on that very branch. |
| `writing` | It was heard in the last 10 seconds, and its latest report is as that branch's primary, whatever its health. Or the head's date is within the last 10 seconds, as when it's cut off from the collector but not from its copies. |
| `lost` | None of the above. |

A **candidate** is a copy that's `healthy`, `lagging`, `orphaned`, or `unknown` with figures. The primary is never one, nor is a node with priority 0. Candidates rank by least `loss_bytes`, then highest priority, then least `replay_bytes`, then `status` order.
- `replay_bytes` is what it has but hasn't applied.
- `strands` names each other listed node that has bytes of the current history which the candidate lacks, or is `-`. That includes silent nodes and the primary. It leaves out those that are already `stranded` or `rewound`, or can't be compared with the head.

The **verdict** is the first of these that fits:

| Verdict | Meaning |
|-|-|
| `none` | There's no candidate. |
| `hold` | The primary is `writing`, so it has to be stopped first. |
| `wait` | The primary isn't `rewound`, and the best candidate would strand a node that isn't `silent`, so it can still fetch bytes from there. |
| `safe` | The primary is `stopped`, and the best candidate has no position on a branch that's marked as rewound. |
| `risky` | None of the above. More may be lost than the figures say, and the old primary has to be shut off by other means. |

### A planned switchover
1. Ask `failover shop`. The primary a is still writing:

       hold best=b primary=a:writing
       b candidate loss=0.000 loss_bytes=0 replay_bytes=0 strands=- priority=50
       c candidate loss=0.000 loss_bytes=50 replay_bytes=0 strands=a,b priority=50
       a excluded health=primary priority=50

   To prefer one of several copies that are level, raise its priority, as in `priority shop b 80`.
2. Stop a's writes, and have it go on reporting, as a `replica` whose WRITTEN is the end of its log. Here it wrote 20 more bytes, which b has yet to fetch:

       wait best=b primary=a:stopped
       b candidate loss=0.000 loss_bytes=20 replay_bytes=0 strands=a priority=50

3. Ask again until it's `safe best=b primary=a:stopped`. Keep a reporting, since after 10 seconds of silence it's no longer `stopped`, and nothing is `safe`.
4. Promote b at the furthest of its positions. Once it reports its new branch, `status shop` calls it `primary`, and nobody is newly stranded.

### A crash
1. The primary a dies, and the copy d with it. For 10 seconds the verdict is still `hold`. If it stays so while a is `silent`, then the copies are still getting new bytes, and a may only be cut off from the collector.
2. If it turns to `wait`, a node that's still reporting has more than the best candidate, such as a copy with priority 0. Let the candidate fetch that.
3. Then it's `risky`, since nobody can say what a wrote last:

       risky best=c primary=a:lost
       c candidate loss=0.000 loss_bytes=100 replay_bytes=500 strands=a,d priority=50
       b candidate loss=1.003 loss_bytes=300 replay_bytes=0 strands=a,c,d priority=50
       a excluded health=silent priority=50
       d excluded health=silent priority=50

   Promoting c loses at least 100 bytes, and it has 500 to replay first.
4. Shut a off by other means, and promote c at the furthest of its positions. `status shop` then calls a and d `stranded`, and they have to undo those bytes or be rebuilt before they follow c.

## When a promotion goes wrong
### Doubts
A report that's refused as `clock`, `conflict`, `rewound`, `full` or `down`, and names a higher generation than any that its cluster knows, puts the cluster **in doubt**. No branch is then current, and every `status` line ends with `refused=NODE:ERROR`, from the first such report with the highest generation.

The doubt ends when an accepted report tells of that generation or a higher one, or when that node or the cluster is forgotten. `forget-node` works even if the node isn't listed. A stale report raises none, even if it gets `down`. A doubt over `down` is kept only in memory, so after a restart it takes the next such report to raise it again.

### Rewound primaries
A primary that comes back with less of its log than it had reported may go on to write other bytes at the same positions. So it gets `error rewound`, and its branch is **marked as rewound**. From then on, every otherwise acceptable report as that branch's primary is `rewound` too, however far it has written, and the branch counts as having no primary.

The node in a branch's name marks it as rewound in the same way if it reports as a copy, with less WRITTEN on it than it gave before. That report is still accepted. It marks nothing if the cluster knows a higher generation, from that report or before, since an old primary that's being rebuilt reports just so. If the report was mistaken, forgetting the node or the cluster lifts this.

The mark outlasts the next promotion, since positions can't show whether a copy has the old bytes or the ones that were written in their place. While a copy has any of its three positions on that branch, it's `unknown` where it would be `healthy`. It keeps its figures and its place among the candidates, but if it's the best, the verdict is `risky` where it would be `safe`. Rebuild it from the new primary.

### Rival promotions
Two copies that are promoted at once may take the same generation. Branches that share the highest generation are rivals. Among several, one is current only if it alone still has its primary. A rival loses for good when its primary reports as a copy or is forgotten, while another still has its own. It's then no longer a rival, and is never current. The last rival left is current, with or without its primary.

## Dropping a branch
`forget-branch shop 9-c` takes that branch and its dates out of the history. Every command then goes by the branches that remain, and it no longer counts toward the 1,000. Nodes, priorities, other branches and any doubt stay as they are. The reply is `ok 0` once it's on disk, and it's logged with your name. It's `error missing` if there's no such cluster or branch, and `error needed` for any of these, which changes nothing and leaves the connection open:

| It's needed because | What to do |
|-|-|
| It's the cluster's only branch. | Use `forget-cluster`, or wait for a report of the real one. |
| A listed node's latest report has its WRITTEN, RECEIVED or APPLIED on it. | Put that node right and let it report, or use `forget-node`. |
| Another branch's branch point is on it, so that one's older bytes are dated and compared through it. | If that one is a mistake too, drop it first. |

An accepted report that names a dropped branch, even just in a promotion, brings it back, with the end that this report gives. Three things outlast the drop, until the cluster is forgotten:
- **Its branch point can't be changed.** It's out of the history until a report repeats it, but a different one is still a `conflict`.
- **A rival that had lost comes back lost.** Nor does dropping the winner make a loser current. If only losers are left in the highest generation, no branch is current until you drop those too, or promote a copy.
- **A rewound branch stays rewound,** unless its primary is forgotten.

### Recovering from a wrong generation
A copy c has reported `9-c/500`, and now every node is `unknown`, or `stranded` if it gave a branch point too.
1. Find the branch that never existed in `history shop`. It's usually the last line.
2. Put c right, so that it names `9-c` in no position or promotion, and wait for its next report. If it's gone for good, use `forget-node shop c`.
3. Send `forget-branch shop 9-c`. If there are several wrong branches, drop each, from the highest down.
4. Check that `history shop` calls the real branch current, and look at `status shop`. A copy that's behind may have `catch_up=unknown` for its next 10 seconds of reports. If lines end with `refused=`, there's [a doubt](#doubts) to settle too.

## Limits

### Setting it up
- **Nodes share one key.** Whoever has it can report for any node of any cluster.
- **A very old datagram can't be told from a slow clock.** Anyone who captured one that names a generation which you've since dropped can send it again without the key, and put the cluster in doubt. `forget-node` ends the doubt, but also resets that node's priority.
- **Don't name a node `-`.** It's a valid name, but `best=-` otherwise means that there's no candidate.
- **The collector's clock mustn't step far back.** After a step of two minutes, everyone is `silent` for two minutes, and then a dead copy is `healthy` for 10 seconds. A lag that spans the step is two minutes short. If you forget the nodes so that they're heard sooner, a lag that begins after the step can be short too: the copy is `unknown` until the clock catches up, and then `healthy`.

### Reading a copy's status
- **A primary's lower report never brings the head back.** A copy that reports more than its primary wrote can be `healthy`, and makes every other copy lag. That lasts until the primary passes it, a promotion leaves it behind, or you remove its branch or cluster.
- **A stranded copy is believed once it reports otherwise.** Nothing checks that it was really put right.
- **Thinning can shrink `loss`.** An hour later, 48 seconds of writes may share one date, and show as `loss=0.000` with no `+`. `loss_bytes` stays exact.
- **Thinning may spread a `+` after an hour.** So with a `--max-lag` longer than that, a copy that's within it can be `unknown`.

### Failing over
- **A promoted copy is taken to replay all that it has.** So lag is measured from what it has applied, and loss from the furthest of its three positions. One that takes over sooner loses more than `loss` says.
- **A node is heard only when its report is accepted.** A primary whose reports all get `down` or `clock` goes `silent`, and is `lost` once its branch stops growing. Check it by other means before you act on `risky`.
- **`stopped` goes by the primary's latest accepted report,** which may be 10 seconds old. The collector doesn't keep it from writing again, and if its new reports are refused as `clock` or `down`, the verdict stays `safe` until it's silent.
- **A primary that lost unreported bytes, and came back as a level copy, looks `stopped`.** So the verdict can be `safe` though those bytes are gone.
- **Settle any rival promotion before a switchover.** If a dead rival primary is still listed, the real branch loses for good when its own primary steps down.

### Sorting out a refused promotion
- **A refused rival raises no doubt,** since its generation isn't new. Copies stay `healthy`, and nothing shows that there are two primaries.
- **The first branch point to be reported stands, even if it's wrong.** The real primary then gets `error conflict`, which neither `status` nor `failover` shows. A copy that's past the real branch point can be the best candidate, with `loss_bytes=0`. Dropping the branch doesn't let the real branch point in.
- **A doubt names only one node.** Forgetting that node ends it, even if others told of the same promotion, and copies can be `healthy` until the next refused report.
- **A cluster has no way past 1,000 real promotions.** The next gets `error full`, and leaves it in doubt. Each old branch is needed by the one after it, so only `forget-cluster` makes room.

### Recovering from a rewound primary
- **A short log can go unnoticed.** It's seen only in a report that's saved, and isn't refused for another reason, such as `clock` or `down`. If the primary has written past its old end by the time it's heard, copies that hold the old bytes are `healthy`.
- **Only the primary's own branch is marked.** If it also lacks bytes that it had inherited, a copy that's still on an older branch can be `healthy` with those after the next promotion.
- **Forgetting a rewound primary lifts the mark,** even if you forgot it for another reason. Copies that hold the old bytes can then be `healthy`, and a failover `safe`.
- **A copy on a rewound branch is believed once it reports only later branches.** Nothing checks that it was rebuilt, and it may have just carried on with the wrong bytes. That includes one that was promoted itself, if another is then promoted from the same rewound branch.

### Undoing a mistaken branch
- **A drop is taken on your word.** If the branch was real, the one before it may be current again until a node reports it, and copies that it stranded can be `healthy`, or the best of a `safe` verdict.
- **A drop doesn't free the branch's name,** though `history` no longer shows it. If that node is really promoted to that generation at another branch point, it gets `error conflict`, and the cluster is in doubt. So take a higher generation.
- **A drop doesn't undo what else the mistake did.** A wrong branch point may have lengthened a real branch, so that level copies lag and its primary isn't `stopped` when it steps down. A real branch that lost to the mistaken one stays lost. A doubt that the wrong generation ended or prevented is only raised by the next refused report.

### Running short of memory
- **Doubts over `down` need memory too.** With `STET_MEMORY=32M` and the store full, there's room for about 8,000 with the longest names, and more with short ones. For 10 seconds after one doesn't fit, nobody knows which cluster it was for. So `failover` alone gives `error down`, and so do `status`, `history`, `date` and `failover` for any cluster that has no such doubt.
- **A listing that's too large resets the connection, with no `error` line.** With `STET_MEMORY=64M`, `failover` alone does that at 200,000 clusters, and `clusters` at 300,000. With memory full, far fewer are enough.
