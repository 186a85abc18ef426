# How Far Behind Each Replica

A collector of database log positions. Nodes report over UDP how far they have written, received and applied. It keeps each cluster's branching history on disk, and dates each position. Operators ask over TCP for each copy's lag in seconds, when it should catch up, what promoting it would lose, and whether it's stranded on an abandoned history.

## Running it
Build it with `stet build`, and then, in bash:

```bash
export REPORT_KEY=$(openssl rand -hex 16)  # The nodes sign with this. It needs 16 bytes or more.
TOKEN=$(openssl rand -hex 16)              # TOKENS lists operators as name:token,name:token.
TOKENS=ann:$TOKEN tmp/main --reports 127.0.0.1:7400 --listen 127.0.0.1:7401 --data data --max-lag 30s &
sleep 1

report() {
  body="shop $1 $(date +%s%3N) $2"
  signature=$(printf %s "$body" | openssl dgst -sha256 -hmac "$REPORT_KEY" -r | cut -c1-64)
  printf %s "$signature $body" > /dev/udp/127.0.0.1/7400
}

report a "primary 1-a/520 1-a/520 1-a/520"
report b "primary 2-b/500 2-b/500 2-b/500 2-b=1-a/500"  # b is promoted, 20 bytes short of a.
report b "primary 2-b/900 2-b/900 2-b/900 2-b=1-a/500"
report c "replica 1-a/500 1-a/500 1-a/500"
sleep 1
report c "replica 2-b/900 2-b/900 2-b/600 2-b=1-a/500"
sleep 1

exec 3<> /dev/tcp/127.0.0.1/7401
printf 'auth %s\nstatus shop\n' "$TOKEN" >&3
head -5 <&3
kill $!
```

That prints something like this:

    ok 0
    ok 3
    a stranded stranded_bytes=20 loss=0.000 loss_bytes=400
    b primary
    c healthy lag=2.012 lag_bytes=300 catch_up=3.021 loss=0.000 loss_bytes=0

Neither port is encrypted, so keep them on a private network.

## Reports
Each node sends one datagram about every second, even when it's idle:

    SIGNATURE CLUSTER NODE UNIX_MS primary|replica WRITTEN RECEIVED APPLIED [PROMOTION...]

- The **signature** is the HMAC-SHA-256, in hex, of all that follows the first space. A datagram with a wrong one, or of over 8,192 bytes, gets no reply.
- A **name** is 1 to 64 letters, digits, `-`, `_` and `.`.
- A **branch** is a generation and the node that was promoted, as in `2-b`. Each promotion takes a generation higher than any before it, and the highest is the current history.
- A **position** is a branch and a count of bytes from the very start of the log, as in `2-b/900`. A primary's WRITTEN is what's safely on its disk, on its own branch. It should repeat that for the other two.
- A **promotion** is a branch and its branch point, as in `2-b=1-a/500`. Datagrams get lost, so every node should repeat the latest few that it knows in every report.

The reply is `ok` once the report is on disk. A node needn't wait for it. Otherwise it's `error` and one of these, and only after `down` can anything have changed.

| Error | Meaning |
|-|-|
| `malformed` | It isn't a report as described above. |
| `clock` | UNIX_MS is over 10 seconds from the collector's clock. |
| `stale` | UNIX_MS isn't later than in this node's last report. |
| `conflict` | It gives a branch a different branch point than before. |
| `rewound` | A primary has written less than it said before. It has to start a new branch. |
| `full` | The cluster would have over 100 nodes or 1,000 branches. |
| `down` | It couldn't be saved. |

## Commands
Each is one line, and the first must be `auth TOKEN`. The reply is `ok N` and N lines, or else `error missing` or `error down`. After `error denied`, `error busy` or `error malformed`, the connection closes.

| Command | Result |
|-|-|
| `clusters` | The clusters' names. |
| `status CLUSTER` | Each node's health and figures, from its latest report. |
| `history CLUSTER` | Each branch, where it began and ends, and whether it's current. |
| `date CLUSTER POSITION` | When the log was first known to have reached that position. |
| `forget-node CLUSTER NODE` | Stops listing a retired node. |
| `forget-cluster CLUSTER` | Removes a cluster and its history. |

A node's health is the first of these that fits:

| Health | Meaning |
|-|-|
| `stranded` | It has written, received or applied past a branch point, on an abandoned history. |
| `silent` | It hasn't been heard for over 10 seconds. |
| `unknown` | A branch point hasn't been reported yet, or two primaries share the highest generation. It has no figures. |
| `primary` | It's writing the current history. |
| `deposed` | It says that it's the primary, but of an older branch. |
| `orphaned` | The current primary is silent or has stepped down, and may have written more than anyone has reported. |
| `lagging` | Its lag is over `--max-lag`, which is 30s by default. |
| `unknown` | It lacks bytes whose age isn't known, so its lag may be over that. |
| `healthy` | None of the above. |

| Figure | Meaning |
|-|-|
| `lag`, `lag_bytes` | The age in seconds of the oldest byte that it hasn't applied, and how many there are. |
| `catch_up` | The seconds until it's level, if it and the primary keep their pace of the last 5 to 10 seconds. It's `never` if it isn't gaining, and `unknown` if there's no pace to go by. |
| `loss`, `loss_bytes` | What it doesn't have in any form, and promoting it would lose. `loss` is the seconds from the first such write to the last, so it's 0 for a single write. Only `loss_bytes=0` means that nothing known is lost. |
| `stranded_bytes` | How far it went past the branch point. |

A byte's date is when the collector first heard of it, so times are as fine as the reports are frequent. Old dates are thinned, which makes one earlier by at most 5% of its age. A `+` after a time, or `or earlier` after a date, means that the primary wasn't being heard when those bytes were written, so they may be much older. Thinning never takes that away. Once bytes are over an hour old, it may give them the date of such bytes just before them, along with its `+`.

## What's proved
These hold for any history, any head of the log and any latest report:
- Two positions are counted as sharing exactly the bytes that the same primary wrote. If no known promotions connect them, they aren't compared.
- A copy that has any byte outside the current history is never called healthy. If its positions can be compared with the head, it's called stranded, and no other copy is.
- A copy that has applied everything gets no lag, however long the primary has been idle. It's healthy if it has nothing else, its positions can be compared, and both it and the primary are reporting.
- `loss_bytes` counts exactly the bytes of the current history that a copy doesn't have.
- No copy is healthy if it or the primary hasn't been heard for over 10 seconds.

It's also proved that no report is read unless its signature was verified, and no command runs unless the connection gave a valid token.

That no branch point moves and no branch gets shorter is checked on every change, and nothing is saved if it's broken.

The rest is only tested. That includes building the history from reports and choosing its head and primary, dates and all other figures in seconds, refusing late reports, reading and writing the protocol's text, and that a confirmed report survives a crash. Lag, loss and stranding are also compared with a model whose nodes hold real logs.
