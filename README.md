# How Far Behind Each Replica

A collector of database log positions. Nodes report over UDP how far they have written, received and applied. It keeps each cluster's branching history on disk, and dates each position. Operators ask over TCP for each copy's lag in seconds, when it should catch up, what promoting it would lose, and whether it's stranded on an abandoned history. In a failover, it says which copy to promote, and whether that's safe yet.

## Running it
Build it with `stet build`, and then, in bash:

```bash
export REPORT_KEY=$(openssl rand -hex 16)  # The nodes sign with this. It needs 16 bytes or more.
TOKEN=$(openssl rand -hex 16)              # TOKENS lists operators as name:token,name:token.
TOKENS=ann:$TOKEN tmp/main --reports 127.0.0.1:7400 --listen 127.0.0.1:7401 --data data --max-lag 30s &
sleep 1

report() {
  body="shop $1 $(date +%s%3N) $2"
  signature=$(printf %s "$body" | openssl dgst -sha256 -hmac "$REPORT_KEY" -r | cut -c1-64)
  printf %s "$signature $body" > /dev/udp/127.0.0.1/7400
}

report a "primary 1-a/520 1-a/520 1-a/520"
report b "primary 2-b/500 2-b/500 2-b/500 2-b=1-a/500"  # b is promoted, 20 bytes short of a.
report b "primary 2-b/900 2-b/900 2-b/900 2-b=1-a/500"
report c "replica 1-a/500 1-a/500 1-a/500"
sleep 1
report c "replica 2-b/900 2-b/900 2-b/600 2-b=1-a/500"
sleep 1

exec 3<> /dev/tcp/127.0.0.1/7401
printf 'auth %s\nstatus shop\n' "$TOKEN" >&3
head -5 <&3
kill $!
```

That prints something like this:

    ok 0
    ok 3
    a stranded stranded_bytes=20 loss=0.000 loss_bytes=400
    b primary
    c healthy lag=2.012 lag_bytes=300 catch_up=3.021 loss=0.000 loss_bytes=0

Neither port is encrypted, so keep them on a private network.

## Reports
Each node sends one datagram about every second, even when it's idle:

    SIGNATURE CLUSTER NODE UNIX_MS primary|replica WRITTEN RECEIVED APPLIED [PROMOTION...]

- The **signature** is the HMAC-SHA-256, in hex, of all that follows the first space. A datagram with a wrong one, or of over 8,192 bytes, gets no reply.
- A **name** is 1 to 64 letters, digits, `-`, `_` and `.`.
- A **branch** is a generation and the node that was promoted, as in `2-b`. Each promotion takes a generation higher than any before it, and the highest is the current history.
- A **position** is a branch and a count of bytes from the very start of the log, as in `2-b/900`. A primary's WRITTEN is what's safely on its disk, on its own branch. It should repeat that for the other two.
- A **promotion** is a branch and its branch point, as in `2-b=1-a/500`. Datagrams get lost, so every node should repeat the latest few that it knows in every report.

The reply is `ok` once the report is on disk. A node needn't wait for it. Otherwise it's `error` and one of these. After `down`, the report may have been saved. After the others it hasn't, though what [a refusal leaves behind](#after-a-failover) is on disk.

| Error | Meaning |
|-|-|
| `malformed` | It isn't a report as described above. |
| `clock` | UNIX_MS is over 10 seconds from the collector's clock. |
| `stale` | UNIX_MS isn't later than in this node's last accepted report. If the node or its cluster has been forgotten, that stamp counts only while it's within 10 seconds of the collector's clock. |
| `conflict` | It gives a branch a different branch point than before. |
| `rewound` | A primary has written less than it gave as WRITTEN on this branch before, as the primary or as a copy, or the branch is [marked as rewound](#after-a-failover). It has to start a new branch. |
| `full` | The cluster would have over 100 nodes or 1,000 branches. |
| `down` | It couldn't be saved. |

## Commands
Each is one line, and the first must be `auth TOKEN`. The reply is `ok N` and N lines, or else `error missing`, `error needed` or `error down`. After `error denied`, `error busy` or `error malformed`, the connection closes.

| Command | Result |
|-|-|
| `clusters` | The clusters' names. |
| `status CLUSTER` | Each node's health and figures, from its latest report. |
| `history CLUSTER` | Each branch, where it began and ends, and whether it's current. |
| `date CLUSTER POSITION` | When the log was first known to have reached that position. |
| `failover CLUSTER` | [Which copy to promote](#choosing-a-copy-to-promote), and whether it's safe now. It changes nothing. |
| `failover` | Each cluster's name and verdict line, in `clusters` order. |
| `priority CLUSTER NODE N` | Sets how much you'd like a listed node promoted, from 0 (never) to 100. It's 50 at first, and again once the node or its cluster is forgotten. Like a removal, it's logged with your name, and confirmed once it's on disk. |
| `forget-node CLUSTER NODE` | Stops listing a retired node, and lifts what its refused reports left behind. |
| `forget-branch CLUSTER BRANCH` | Takes [a branch that was reported by mistake](#dropping-a-branch), and its dates, out of the history. |
| `forget-cluster CLUSTER` | Removes a cluster and its history. |

A node's health is the first of these that fits:

| Health | Meaning |
|-|-|
| `rewound` | It was refused as `rewound`, and no report of its own has been accepted since. It has no figures. |
| `stranded` | It has written, received or applied past a branch point, on an abandoned history. |
| `silent` | It hasn't been heard for over 10 seconds. |
| `unknown` | A branch point hasn't been reported yet, or no branch is current. It has no figures. |
| `primary` | It's writing the current history. |
| `deposed` | It says that it's the primary, but of an older branch. |
| `orphaned` | The current primary is silent, has stepped down or is refused as `rewound`, and may have written more than anyone has reported. |
| `lagging` | Its lag is over `--max-lag`, which is 30s by default. |
| `unknown` | It lacks bytes whose age isn't known, so its lag may be over that. Or it has a position on a branch that's [marked as rewound](#after-a-failover). |
| `healthy` | None of the above. |

| Figure | Meaning |
|-|-|
| `lag`, `lag_bytes` | The age in seconds of the oldest byte that it hasn't applied, and how many there are. |
| `catch_up` | The seconds until it's level, if it and the primary keep their pace, measured over at most the 10 seconds before its latest report. It's `never` if it isn't gaining, and `unknown` if there's no pace to go by, as just after either has been silent. |
| `loss`, `loss_bytes` | What it doesn't have in any form, and promoting it would lose. `loss` is the seconds from the first such write to the last, so it's 0 for a single write. Only `loss_bytes=0` means that nothing known is lost. |
| `stranded_bytes` | How far it went past the branch point. |

A byte's date is when the collector first heard of it, so times are as fine as the reports are frequent. Old dates are thinned, which makes one earlier by at most 5% of its age. A `+` after a time, or `or earlier` after a date, means that the node that wrote those bytes may not have been heard at the time, so they may be much older. Thinning never takes that away. Once bytes are over an hour old, it may give them the date of such bytes just before them, along with its `+`.

## Choosing a copy to promote
`failover CLUSTER` gives a verdict, then the candidates, best first, then the other listed nodes in `status` order:

    VERDICT best=NODE primary=NODE:STATE
    NODE candidate loss=S loss_bytes=N replay_bytes=N strands=NODE,NODE priority=N
    NODE excluded health=HEALTH priority=N

With no candidate it's `best=-`, and with no current branch, `primary=-`. In doubt, the verdict's line ends with `refused=NODE:ERROR`.

The **primary** is the node in the current branch's name, listed or not. Its state is the first of these that fits:

| State | Meaning |
|-|-|
| `rewound` | That branch is marked as rewound. |
| `stopped` | Its health is `orphaned`, and its WRITTEN is the current branch's end, named on that very branch. |
| `writing` | It was heard in the last 10 seconds, and its latest report is as that branch's primary, whatever its health. Or the head's date is within the last 10 seconds, as when it's cut off from the collector but not from its copies. |
| `lost` | None of the above. |

A **candidate** is a copy that's `healthy`, `lagging`, `orphaned`, or `unknown` with figures. The primary is never one, nor is a node with priority 0. Candidates rank by least `loss_bytes`, then highest priority, then least `replay_bytes`, then `status` order.
- `replay_bytes` is what it has but hasn't applied.
- `strands` names each other listed node that has bytes of the current history which the candidate lacks, or is `-`. That includes silent nodes and the primary. It leaves out those that are already `stranded` or `rewound`, or can't be compared with the head.

The **verdict** is the first of these that fits:

| Verdict | Meaning |
|-|-|
| `none` | There's no candidate. |
| `hold` | The primary is `writing`, so it has to be stopped first. |
| `wait` | The primary isn't `rewound`, and the best candidate would strand a node that isn't `silent`, so it can still fetch bytes from there. |
| `safe` | The primary is `stopped`, and the best candidate has no position on a branch that's marked as rewound. |
| `risky` | None of the above. More may be lost than the figures say, and the old primary has to be shut off by other means. |

### A planned switchover
1. Ask `failover shop`. The primary a is still writing:

       hold best=b primary=a:writing
       b candidate loss=0.000 loss_bytes=0 replay_bytes=0 strands=- priority=50
       c candidate loss=0.000 loss_bytes=50 replay_bytes=0 strands=a,b priority=50
       a excluded health=primary priority=50

   To prefer one of several copies that are level, raise its priority, as in `priority shop b 80`.
2. Stop a's writes, and have it go on reporting, as a `replica` whose WRITTEN is the end of its log. Here it wrote 20 more bytes, which b has yet to fetch:

       wait best=b primary=a:stopped
       b candidate loss=0.000 loss_bytes=20 replay_bytes=0 strands=a priority=50

3. Ask again until it's `safe best=b primary=a:stopped`. Keep a reporting, since after 10 seconds of silence it's no longer `stopped`, and nothing is `safe`.
4. Promote b at the furthest of its positions. Once it reports its new branch, `status shop` calls it `primary`, and nobody is newly stranded.

### A crash
1. The primary a dies, and the copy d with it. For 10 seconds the verdict is still `hold`. If it stays so while a is `silent`, then the copies are still getting new bytes, and a may only be cut off from the collector.
2. If it turns to `wait`, a node that's still reporting has more than the best candidate, such as a copy with priority 0. Let the candidate fetch that.
3. Then it's `risky`, since nobody can say what a wrote last:

       risky best=c primary=a:lost
       c candidate loss=0.000 loss_bytes=100 replay_bytes=500 strands=a,d priority=50
       b candidate loss=1.003 loss_bytes=300 replay_bytes=0 strands=a,c,d priority=50
       a excluded health=silent priority=50
       d excluded health=silent priority=50

   Promoting c loses at least 100 bytes, and it has 500 to replay first.
4. Shut a off by other means, and promote c at the furthest of its positions. `status shop` then calls a and d `stranded`, and they have to be rewound or rebuilt before they follow c.

## After a failover
**A refused promotion.** A report that's refused as `clock`, `conflict`, `rewound`, `full` or `down`, and names a higher generation than any that its cluster knows, puts the cluster in doubt. No branch is then current, and every `status` line ends with `refused=NODE:ERROR`, from the first such report with the highest generation. The doubt ends when an accepted report tells of that generation or a higher one, or when that node or the cluster is forgotten. `forget-node` works even if the node isn't listed. A very old replay can't be told from a slow clock, so it may raise a doubt too. A stale report raises none, even if it gets `down`. A doubt over `down` is kept only in memory, so after a restart it takes the next such report to raise it again.

**A primary that lost its log's end.** After one `error rewound`, every otherwise acceptable report as that branch's primary is `rewound` too, however far it has written, and the branch counts as having no primary. The node in a branch's name marks it as rewound in the same way if it reports as a copy, with less WRITTEN on it than it gave before. That report is still accepted. It marks nothing if the cluster knows a higher generation, from that report or before, since an old primary that's being rebuilt reports just so. If the report was mistaken, forgetting the node or the cluster lifts this.

The mark outlasts the next promotion, since positions can't show whether a copy has the bytes that were lost or the ones that were written in their place. While a copy has any of its three positions on that branch, it's `unknown` where it would be `healthy`. It keeps its figures and its place among the candidates, but if it's the best, the verdict is `risky` where it would be `safe`. Rebuild it from the new primary.

**Rival promotions.** Branches that share the highest generation are rivals. Among several, one is current only if it alone still has its primary. A rival loses for good when its primary reports as a copy or is forgotten, while another still has its own. It's then no longer a rival, and is never current. The last rival left is current, with or without its primary.

## Dropping a branch
`forget-branch shop 9-c` takes that branch and its dates out of the history. Every command then goes by the branches that remain, and it no longer counts toward the 1,000. Nodes, priorities, other branches and any doubt stay as they are. The reply is `ok 0` once it's on disk, and it's logged with your name. It's `error missing` if there's no such cluster or branch, and `error needed` for any of these, which changes nothing and leaves the connection open:

| It's needed because | What to do |
|-|-|
| It's the cluster's only branch. | Use `forget-cluster`, or wait for a report of the real one. |
| A listed node's latest report has its WRITTEN, RECEIVED or APPLIED on it. | Put that node right and let it report, or use `forget-node`. |
| Another branch's branch point is on it, so that one's older bytes are dated and compared through it. | If that one is a mistake too, drop it first. |

An accepted report that names a dropped branch, even just in a promotion, brings it back, with the end that this report gives. Three things outlast the drop, until the cluster is forgotten:
- **Its branch point can't be changed.** It's out of the history until a report repeats it, but a different one is still a `conflict`.
- **A rival that had lost comes back lost.** Nor does dropping the winner make a loser current. If only losers are left in the highest generation, no branch is current until you drop those too, or promote a copy.
- **A rewound branch stays rewound,** unless its primary is forgotten.

### Recovering from a wrong generation
A copy c has reported `9-c/500`, and now every node is `unknown`, or `stranded` if it gave a branch point too.
1. Find the branch that never existed in `history shop`. It's usually the last line.
2. Put c right, so that it names `9-c` in no position or promotion, and wait for its next report. If it's gone for good, use `forget-node shop c`.
3. Send `forget-branch shop 9-c`. If there are several wrong branches, drop each, from the highest down.
4. Check that `history shop` calls the real branch current, and look at `status shop`. A copy that's behind may have `catch_up=unknown` for its next 10 seconds of reports. If lines end with `refused=`, there's [a doubt](#after-a-failover) to settle too.

## Limits
- **A promoted copy is taken to replay all that it has.** So lag is measured from what it has applied, and loss from the furthest of its three positions. One that takes over sooner loses more than `loss` says.
- **A stranded copy is believed once it reports otherwise.** Nothing checks that it was really rewound or rebuilt.
- **A copy on a rewound branch is believed once it reports only later branches.** Nothing checks that it was rebuilt, and it may have just carried on with the wrong bytes. That includes one that was promoted itself, if another is then promoted from the same rewound branch.
- **Forgetting a rewound primary lifts the mark,** even if you forgot it for another reason. Copies that hold the lost bytes can then be `healthy`, and a failover `safe`.
- **Only the primary's own branch is marked.** If it also lost bytes that it had inherited, a copy that's still on an older branch can be `healthy` with those after the next promotion.
- **Nodes share one key.** Whoever has it can report for any node of any cluster.
- **The collector's clock is trusted not to step far back.** After a step of two minutes, everyone is `silent` for two minutes, and then a dead copy is `healthy` for 10 seconds. A lag that spans the step is two minutes short.
- **A primary's lower report never brings the head back.** A position that's wrongly too high makes every other copy lag, until the primary passes it, a promotion leaves it behind, or its branch or cluster is forgotten.
- **Thinning may spread a `+` after an hour.** So with a `--max-lag` longer than that, a copy that's within it can be `unknown`.
- **A primary that lost unreported bytes, and came back as a level copy, looks `stopped`.** So the verdict can be `safe` though those bytes are gone.
- **`stopped` goes by the primary's latest accepted report,** which may be 10 seconds old. The collector doesn't keep it from writing again.
- **Doubts over `down` need memory too.** With `STET_MEMORY=32M` and the store full, there's room for about 8,000 with the longest names, and more with short ones. For 10 seconds after one doesn't fit, nobody knows which cluster it was for. So `failover` alone gives `error down`, and so do `status`, `history`, `date` and `failover` for any cluster that has no such doubt.
- **A node is heard only when its report is accepted.** A primary whose reports all get `down` or `clock` goes `silent`, and is `lost` once its branch stops growing. Check it by other means before you act on `risky`.
- **A drop is taken on your word.** If the branch was real, the one before it may be current again until a node reports it, and copies that it stranded can be `healthy`, or the best of a `safe` verdict.
- **A drop doesn't undo what else the mistake did.** A wrong branch point may have lengthened a real branch, and that stays. A doubt that the wrong generation ended or prevented is only raised by the next refused report.

## What's proved
Here, the **head** is the end of the current branch, and what a node **has** is what its latest report says.

**What's stored**, for any report or command:
- An accepted report becomes its node's latest. The branches, their ends and their branch points are then exactly those that were known before or that it told of. No other node's report changes.
- A report is refused if its stamp is over 10 seconds from the collector's clock, or is `stale`. Forgetting a node or its cluster keeps its last stamp. A report that gives a branch another branch point is refused too.
- A primary is refused if its branch is rewound, or it has written less than it said before. That covers each WRITTEN on that branch in its own accepted reports, in either role, since the branch was last dropped. Other nodes' reports don't count.
- A refused report changes no node's positions, and no branch's end, branch point or dates. A stale one changes nothing. After any other refusal but `down`, no branch stays current if the report named a higher generation.
- A report that the store gives no answer to is passed on to raise a doubt. It has one just when it isn't stale, and names a higher generation than its cluster knows or has a saved doubt over. With that doubt added to the rows, no lower branch is current. Keeping it in memory, adding it for each command and ending it are only tested.
- `error rewound` marks the branch, and the node if it's listed. An accepted report marks a branch just when it's from the node in its name, gives less WRITTEN there than that node said before, and no higher generation is known. No report or drop lifts the branch's mark. An accepted report ends a doubt just when it names the doubt's generation or a higher one.
- Each of `clock`, `stale`, `conflict`, `rewound` and `full` is given only for [its own reason](#reports).
- No report changes a priority, and a node that's newly listed has 50. Setting one changes nothing else, and works just for a listed node.
- A branch is dropped just when it exists and isn't [needed](#dropping-a-branch). That takes it and all its dates out of the history. It changes no node, priority or doubt, and nothing that's stored about another branch. A drop that's refused changes nothing.
- Short of forgetting the cluster, nothing moves a branch point or revives a lost rival, even if its branch is dropped and comes back. Nothing shortens a branch that's in the history, or removes one that's needed. All that is also checked on every change.

**What a node's status says**, whatever is stored:
- It's judged by the current branch and the branch points in the history. The current branch is the one of the highest generation that hasn't lost. If there are several, it's the only one that still has its primary. Otherwise, or in doubt, none is current.
- No copy is healthy while its cluster is in doubt, the current branch is rewound, or it has a position on a rewound branch.
- Two positions are counted as sharing exactly the bytes that were written on the same branch. If no known promotions connect them, they aren't compared.
- A copy that has any byte outside the current history is never called healthy. That includes one that went past a branch point that leads to the current branch. Just those copies are called stranded, unless they're `rewound` or can't be compared with the head.
- A copy that has applied everything gets no lag, however long the primary has been idle. It's healthy if it has nothing else, it isn't `rewound`, its positions can be compared and none is on a rewound branch, and both it and the primary are reporting.
- `lag_bytes` counts exactly the bytes of the current history that a copy hasn't applied, and `loss_bytes` those that it doesn't have.
- `lag` is the age of the date that's found for the first byte that it hasn't applied. Whether that date and its `+` are right is only tested.
- A healthy copy's lag is known, has no `+` and is within `--max-lag`, and both it and the primary have been heard in the last 10 seconds.

**What a failover says**, whatever is stored:
- It's `safe` just when the best candidate has every byte up to the head and no position on a rewound branch, and the primary has stopped. That is, the primary was heard in the last 10 seconds as a copy whose WRITTEN is the head, it has nothing outside the current history, and neither it nor its branch is rewound.
- The primary is never `lost` if it was heard in the last 10 seconds, and its latest accepted report is as the current branch's primary.
- The candidates are just the nodes that [the rule](#choosing-a-copy-to-promote) allows, given their health. Each was heard in the last 10 seconds, has nothing outside the current history, and isn't `rewound`.
- They're in order of `loss_bytes`, then priority, then the bytes to replay. So no priority puts one above another that loses less.
- A candidate strands just the listed nodes that `status` would newly call `stranded`, once a branch of a higher generation that starts at the furthest of its positions is current.

**Three more** hold if the stored history is sound: each branch has dates for its bytes, and reaches its branch point, which is on an older branch. It's proved to start sound and stay so, but what's read from disk at startup isn't checked.
- With `loss_bytes=0`, a copy has every byte of the current history that an accepted report told of, on whichever branch, unless that branch was dropped afterwards.
- So does the best candidate, when the verdict is `safe`.
- Judging a node never panics. That leaves out the store's own checks on its rows, and running out of stack, which is tested at 1,000 branches.

**Who gets in:** no report is read, and no datagram is answered, unless its signature was verified. No command runs unless the connection gave a valid token. Nothing else in this program changes the stored rows, and `ok` is the reply to a report only if the store said that its change was saved.

The proofs start from a report that has been read, and end at a status or a verdict that has yet to be printed. They take the store's word for its tables, and for saving a change whole or not at all. They also take four things on trust, and where one fails, a copy can wrongly be called healthy, or a failover safe:
- **Each promotion is told of.** One that only refused reports tell of strands nobody, and raises a doubt only if its generation is new.
- **A primary never writes other bytes in place of ones that it lost, on the same branch.** The `rewound` mark guards against that only in part. The loss is seen only if it gives less WRITTEN on that branch than before, in a report that's saved and isn't refused for another reason, and as a copy only until there's a higher generation. [The limits](#limits) say where the guard ends.
- **A dropped branch was a mistake.** Its bytes count toward nobody's loss, and its branch point strands nobody.
- **The collector's clock measures time.** If it's set back, every silence and lag that spans the change looks that much shorter.

## What's only tested
- Reading and writing the protocol's text, passing each node and the time to be judged, and what a stranger is told on TCP.
- Dates, each `+`, thinning, `loss` in seconds, `catch_up` and `stranded_bytes`, and the choice among the healths other than `healthy`, `stranded`, `rewound` and `silent`.
- The rest of the choice between `writing` and `lost`, and that among the verdicts other than `safe`. Also `replay_bytes`, the `excluded` lines, whatever is in `status` order, the fleet's lines, and that `failover` doesn't panic or change anything.
- That a rival loses just when it should, which refusal a doubt names, and that a forgotten node's stamp is kept for long enough.
- The choice between `error missing` and `error needed`, and that `date` answers as before for the branches that remain after a drop.
- That a malformed report changes nothing. A test compares every stored row before and after each kind of refusal.
- That a cluster is held to 100 nodes and 1,000 branches, and that what a report, a refusal, a priority or a forget has stored survives a crash or a power cut once it's answered.

Every health, verdict, ranking, `+` and figure but `catch_up` is compared with a model whose nodes hold real logs. It draws late branch points, rival primaries, late and repeated reports, wrong clocks, conflicts, primaries that report less than before, silences, nodes that are promoted and rebuilt unheard, priorities, switchovers, forgotten nodes and clusters, and branches that are dropped and come back. It also promotes each candidate, to see whom that strands. In a second model they really do lose bytes and write others there, and no copy that holds a lost one may be `healthy` or `safe`, short of [the limits](#limits). Doubts are compared with the replies through drawn disk faults, and tried on the built server with its memory full. `catch_up` is compared with drawn speeds, through silences of the copy and of the primary.
