// These tests run the real main on a simulated network, disk and clock.
import codec
import sha256
import tasks
import server/scenarios { checkpoint, send_sigterm, stored_rows, udp_connect_to, wait, write_bytes }

with scenarios

const test_key = "a key for the nodes to share"
const test_token = "0123456789abcdef0123456789abcdef"

fn with_server(scenario: fn()) {
  scenarios.run(
    main,
    settings: [
      "--reports",
      "127.0.0.1:8090",
      "--listen",
      "127.0.0.1:8090",
      "--max-lag",
      "3s",
      "REPORT_KEY={test_key}",
      "TOKENS=ann:{test_token}",
    ],
    scenario,
  )
}

// Returns the reply, which is empty if there wasn't one.
fn send_datagram(sender: Str, datagram: Str) -> Text {
  udp_connect_to(sender, 8090)
  write_bytes(sender, datagram, 2s).bytes().utf8_lossy().trim_end()
}

fn stamped(node: Str, rest: Str, skew: Duration = 0s) -> Text {
  "shop {node} {(Clock.now() + skew).ms()} {rest}"
}

fn signed(body: Str, key: Str = test_key) -> Text {
  "{codec.hex(sha256.hmac(key, body).to_send())} {body}"
}

fn report(node: Str, rest: Str, skew: Duration = 0s) -> Text {
  send_datagram(node, signed(stamped(node, rest, skew)))
}

// Signs in on a new connection, and returns the reply to one command.
fn ask(command: Str) -> Text {
  reply = write_bytes("operator", "auth {test_token}\r\n{command}\r\n", 2s).bytes().utf8_lossy()
  scenarios.close("operator")
  (reply.strip_prefix("ok 0\n") else panic("the token was refused")).trim_end()
}

// A report's role and all that follows it, with one position for all three.
fn primary(at: Str, promotions: Str = "") -> Text { "primary {at} {at} {at} {promotions}" }

fn replica(at: Str, promotions: Str = "") -> Text { "replica {at} {at} {at} {promotions}" }

// The status lines, without the figures that are in seconds.
fn status_in_bytes() -> List<Text> {
  ask("status shop").lines()[1..].map(line => {
    line.words().filter(word => word.cut('=').0 is not "lag" | "catch_up" | "loss").join(" ")
  })
}

fn cut_power() {
  scenarios.power_loss()
  scenarios.start([])
}

test "a report is confirmed once" {
  with_server(() => {
    datagram = signed(stamped("a", "primary 1-a/5 1-a/5 1-a/5"))
    expect send_datagram("a", datagram) == "ok"
    expect send_datagram("a", datagram) == "error stale"
    expect send_datagram("a", signed("shop a")) == "error malformed"
  })
}

test "a forged report gets no reply, and isn't recorded" {
  with_server(() => {
    body = stamped("a", "primary 1-a/5 1-a/5 1-a/5")
    altered = signed(body).replace("/5", "/6")
    for forged in [body, " {body}", altered, signed(body, key: "somebody else's own key")] {
      expect send_datagram("stranger", forged) == ""
    }

    expect send_datagram("a", signed(body)) == "ok"
  })
}

// Checks the reply, and that no stored row is removed, or changed by a restart. Returns the table
// of each row that the datagram added or changed.
fn tables_changed_by(datagram: Str, reply: Str) -> List<Text> {
  before = stored_rows()
  expect before.any(row => row.table.contains("marks"))
  expect send_datagram("refused", datagram) == reply
  after = stored_rows()
  scenarios.kill()
  scenarios.start([])
  expect stored_rows() == after

  var earlier = Map.of(before, row => ((row.table, row.key), row.value)), changed = List<Text>()
  for row in after {
    if earlier.swap_remove((row.table, row.key)) != row.value { changed.push(row.table) }
  }

  expect earlier.is_empty()
  changed
}

fn expect_no_change(datagram: Str, reply: Str) { expect tables_changed_by(datagram, reply) == [] }

// Each of these tells of a new branch and new bytes.
test "a refused report stores at most a doubt, and that its primary was rewound" {
  with_server(() => {
    overtaken = stamped("c", "replica 3-d/990 3-d/990 3-d/990 3-d=2-b/950")
    expect report("a", "primary 1-a/500 1-a/500 1-a/500") == "ok"
    expect report("b", "primary 2-b/900 2-b/900 2-b/900 2-b=1-a/500") == "ok"
    repeated = signed(stamped("c", "replica 2-b/600 2-b/600 2-b/600"))
    expect send_datagram("c", repeated) == "ok"

    news = "replica 3-d/990 3-d/990 3-d/990 3-d=2-b/950"
    (datagram, reply) = match each(0..9) {
      0 => (signed(stamped("c", news), key: "somebody else's own key"), "")
      1 => (signed(stamped("c", "{news} 4-e")), "error malformed")
      2 => (signed("shop c {(Clock.now() + each(-11s, 11s)).ms()} {news}"), "error clock")
      3 => (signed(overtaken), "error stale")
      4 => (repeated, "error stale")
      5 => (signed(stamped("c", "{news} 2-b=1-a/501")), "error conflict")
      6 => (signed(stamped("new", "{news} 3-d=2-b/951")), "error conflict")
      7 => (signed(stamped("b", "primary 2-b/899 3-d/990 2-b/899 3-d=2-b/950")), "error rewound")
      else => {
        for i in 3..100 { expect report("n{i}", "replica 1-a/1 1-a/1 1-a/1") == "ok" }
        (signed(stamped("extra", news)), "error full")
      }
    }

    match reply {
      "" | "error malformed" | "error stale" => expect_no_change(datagram, reply)
      "error rewound" => {
        before = stored_rows().map(row => row.value)
        expect tables_changed_by(datagram, reply).sorted() == ["branches", "doubts", "nodes"]
        marked = stored_rows().filter(row => row.table != "doubts")
        expect marked.map(row => row.value.replace(`rewound":true`, `rewound":false`)) == before
      }
      else => expect tables_changed_by(datagram, reply) == ["doubts"]
    }

    expect report("c", news) == "ok"
  })
}

test "a report with one branch too many stores nothing but a doubt" {
  with_server(() => {
    for first in 2..1_000 by 499 {
      promotions = List.filled_by(499, i => "{first + i}-a=1-a/5").join(" ")
      expect report("c", "replica 1-a/5 1-a/5 1-a/5 {promotions}") == "ok"
    }

    last = "replica 1-a/9 1-a/9 1-a/9 1000-a=1-a/7"
    datagram = signed(stamped("c", "{last} 1001-a=1-a/8"))
    expect tables_changed_by(datagram, "error full") == ["doubts"]
    expect report("c", last) == "ok"
    expect status_in_bytes() == ["c unknown refused=c:full"]
  })
}

test "after a power cut, a confirmed report can't be repeated, nor its branch point moved" {
  with_server(() => {
    datagram = signed(stamped("b", "primary 2-b/550 1-a/500 1-a/500 2-b=1-a/500"))
    expect send_datagram("b", datagram) == "ok"
    scenarios.power_loss()
    scenarios.start([])
    expect_no_change(datagram, "error stale")
    expect_no_change(signed(stamped("c", "replica 2-b/9 2-b/9 2-b/9 2-b=1-a/9")), "error conflict")
  })
}

test "what the disk has no room for is neither confirmed nor shown" {
  with_server(() => {
    expect report("a", "primary 1-a/400 1-a/400 1-a/400") == "ok"
    scenarios.set_disk_fault(:full)
    expect report("b", "primary 2-b/550 1-a/500 1-a/500 2-b=1-a/500") == "error down"
    expect report("b", primary("2-b/550"), skew: 15s) == "error down"
    expect report("b", replica("1-a/400"), skew: 15s) == "error clock"
    expect report("a", primary("1-a/400"), skew: -5s) == "error stale"
    expect ask("forget-cluster shop") == "error down"
    expect ask("priority shop a 80") == "error down"
    expect ask("history shop") == "ok 1\n1-a origin=- end=400 current=false"
    expect ask("status shop") == "ok 1\na unknown refused=b:down"
  })
}

test "an operator sees each cluster once" {
  with_server(() => {
    expect ask("clusters") == "ok 0"
    for node in ["shop a", "shop2 a", "mail a", "shop b"] {
      body = "{node} {Clock.now().ms()} replica 1-p/5 1-p/5 1-p/5"
      expect send_datagram("node", signed(body)) == "ok"
    }

    expect ask("clusters") == "ok 3\nmail\nshop\nshop2"
  })
}

test "a stranger can't tell a near guess from a wild one, or whether a cluster exists" {
  with_server(() => {
    if each(false, true) { expect report("a", "primary 1-a/5 1-a/5 1-a/5") == "ok" }
    guess = each(test_token[..31], "{test_token}0", "f".repeat(32), test_key)
    reply = write_bytes("stranger", "auth {guess}\nstatus shop\n", 1s)
    expect reply.bytes() == "error denied\n" and reply.is_closed()

    body = stamped("a", "primary 1-a/4 1-a/4 1-a/4")
    (signature, _) = signed(body).cut(' ')
    for forged in [signature, "{signature[..62]} {body}", "{signature}00 {body}"] {
      expect send_datagram("forger", forged) == ""
    }
  })
}

test "without a token, no command is run" {
  with_server(() => {
    reply = write_bytes("stranger", "{each("clusters", "auth ", "auth guess")}\nclusters\n", 1s)
    expect reply.bytes() == "error denied\n" and reply.is_closed()
  })
}

test "a line that isn't a command closes the connection" {
  with_server(() => {
    expect ask("{each("hello", "x".repeat(2_000))}\nclusters") == "error malformed"
  })
}

test "a shutdown doesn't wait for an idle operator" {
  with_server(() => {
    expect report("a", "primary 1-a/5 1-a/5 1-a/5") == "ok"
    expect write_bytes("idle", "auth {test_token}\n", 1s).bytes() == "ok 0\n"
    since = checkpoint()
    send_sigterm()
    expect since.exit_codes() == [0] and checkpoint().at - since.at < 1000
  })
}

test "an operator reads the branching history" {
  with_server(() => {
    expect ask("history shop") == "error missing"
    expect report("a", "primary 1-a/600 1-a/0 1-a/0") == "ok"
    expect report("b", "primary 2-b/550 1-a/500 1-a/500 2-b=1-a/500") == "ok"
    expect ask("history shop").lines()
      == ["ok 2", "1-a origin=- end=600 current=false", "2-b origin=1-a/500 end=550 current=true"]
  })
}

test "whatever fails, a promotion is saved whole or not at all, and a confirmed one is kept" {
  with_server(() => {
    expect report("a", "primary 1-a/400 1-a/0 1-a/0") == "ok"
    reply = simulate(() => report("b", "primary 2-b/550 1-a/500 1-a/500 2-b=1-a/500"))

    cut_power()  // This leaves just what was saved.
    listing = ask("history shop")
    was_saved =
      listing == "ok 2\n1-a origin=- end=500 current=false\n2-b origin=1-a/500 end=550 current=true"
    was_dropped = listing == "ok 1\n1-a origin=- end=400 current=true"
    expect was_saved or (was_dropped and reply != "ok")
  })
}

test "when nodes give different branch points at once, just one is confirmed and kept" {
  with_server(() => {
    replies = simulate(only: [], () => {
      tasks.map_index(3, i => report("n{i}", "replica 2-b/9 2-b/9 2-b/9 2-b=1-a/{i}"))
    })

    expect replies.sorted() == ["error conflict", "error conflict", "ok"]
    expect replies.find("ok") is some(i) and ask("history shop").contains("2-b origin=1-a/{i} ")
  })
}

test "an operator watches a copy fall behind the limit" {
  with_server(() => {
    expect ask("status shop") == "error missing"
    expect report("a", "primary 1-a/100 1-a/100 1-a/100") == "ok"
    expect report("b", "replica 1-a/100 1-a/100 1-a/100") == "ok"
    expect report("a", "primary 1-a/200 1-a/200 1-a/200") == "ok"
    expect ask("status shop").starts_with("ok 2\na primary\nb healthy lag=0.")
    wait(3s)
    expect ask("status shop").starts_with("ok 2\na primary\nb lagging lag=3.")
  })
}

test "a forgotten node is no longer listed, but what it received still counts as a loss" {
  with_server(() => {
    expect report("b", "replica 1-a/100 1-a/100 1-a/100") == "ok"
    expect report("c", "replica 1-a/70 1-a/70 1-a/70") == "ok"
    expect ask("forget-node shop b") == "ok 0"
    expect ask("forget-node shop b") == "error missing"
    listing = ask("status shop")
    expect listing.starts_with("ok 1\nc orphaned ") and listing.ends_with(" loss_bytes=30")
  })
}

test "a forgotten cluster starts afresh, and others are left alone" {
  with_server(() => {
    expect report("a", "primary 1-a/100 1-a/100 1-a/100") == "ok"
    other = "shop2 a {Clock.now().ms()} primary 1-a/5 1-a/5 1-a/5"
    expect send_datagram("other", signed(other)) == "ok"
    expect ask("forget-cluster shop") == "ok 0"
    expect ask("forget-cluster shop") == "error missing"
    expect ask("clusters") == "ok 1\nshop2"
    expect ask("status shop2") == "ok 1\na primary" and ask("date shop2 1-a/5").starts_with("ok 1")

    expect report("a", "primary 1-a/7 1-a/7 1-a/7") == "ok"
    expect ask("history shop") == "ok 1\n1-a origin=- end=7 current=true"
  })
}

test "a repeated datagram doesn't bring a forgotten cluster's generation into a new one" {
  with_server(() => {
    datagram = signed(stamped("z", primary("5-z/900")))
    expect send_datagram("z", datagram) == "ok"
    expect ask("forget-cluster shop") == "ok 0"
    expect report("a", primary("1-a/10")) == "ok"
    cut_power()
    expect_no_change(datagram, "error stale")
    expect ask("status shop") == "ok 1\na primary"
  })
}

test "a forgotten node comes back with a new report, but not with a repeated one" {
  with_server(() => {
    expect report("a", primary("1-a/600")) == "ok"
    datagram = signed(stamped("c", replica("1-a/600")))
    expect send_datagram("c", datagram) == "ok"
    expect ask("forget-node shop c") == "ok 0"
    expect_no_change(datagram, "error stale")
    expect ask("status shop") == "ok 1\na primary"
    expect report("c", replica("1-a/600")) == "ok"
    expect status_in_bytes() == ["a primary", "c healthy lag_bytes=0 loss_bytes=0"]
  })
}

test "the loser of two rival promotions doesn't take over when the winner steps down" {
  with_server(() => {
    expect report("b", primary("2-b/600", "2-b=1-a/500")) == "ok"
    expect report("c", primary("2-c/520", "2-c=1-a/500")) == "ok"
    expect report("d", replica("2-b/550", "2-b=1-a/500")) == "ok"
    expect status_in_bytes() == ["b unknown", "c unknown", "d unknown"]

    expect report("c", replica("2-c/520")) == "ok"
    cut_power()
    expect report("b", replica("2-b/600")) == "ok"
    b = "b orphaned lag_bytes=0 loss_bytes=0"
    d = "d orphaned lag_bytes=50 loss_bytes=50"
    expect status_in_bytes() == [b, "c stranded stranded_bytes=20 loss_bytes=100", d]

    expect report("c", primary("2-c/530")) == "ok"
    expect status_in_bytes() == [b, "c stranded stranded_bytes=30 loss_bytes=100", d]
  })
}

test "a refused promotion leaves its cluster in doubt until it's accepted" {
  with_server(() => {
    expect report("a", primary("1-a/600")) == "ok"
    expect report("c", replica("1-a/600")) == "ok"
    promotion = primary("2-b/510", "2-b=1-a/500")
    expect report("b", promotion, skew: 15s) == "error clock"
    in_doubt = "ok 2\na unknown refused=b:clock\nc unknown refused=b:clock"
    expect ask("status shop") == in_doubt
    cut_power()
    expect ask("status shop") == in_doubt
    expect ask("history shop") == "ok 1\n1-a origin=- end=600 current=false"

    expect report("b", promotion) == "ok"
    stranded = "stranded stranded_bytes=100 loss_bytes=10"
    expect status_in_bytes() == ["a {stranded}", "b primary", "c {stranded}"]
  })
}

test "forgetting the refused node ends a doubt, and a known generation raises none" {
  with_server(() => {
    expect report("a", primary("1-a/600")) == "ok"
    expect report("c", replica("1-a/600")) == "ok"
    expect report("b", primary("2-b/510", "2-b=1-a/500"), skew: -15s) == "error clock"
    expect status_in_bytes() == ["a unknown refused=b:clock", "c unknown refused=b:clock"]

    expect ask("forget-node shop b") == "ok 0"
    settled: List<Text> = ["a primary", "c healthy lag_bytes=0 loss_bytes=0"]
    expect status_in_bytes() == settled
    expect_no_change(signed(stamped("b", replica("1-a/700"), skew: 15s)), "error clock")
    expect status_in_bytes() == settled
  })
}

test "a promotion that's refused for a conflict raises a doubt too" {
  with_server(() => {
    expect report("a", primary("2-a/600", "2-a=1-z/100")) == "ok"
    expect report("c", replica("2-a/600")) == "ok"
    expect report("b", primary("3-b/510", "2-a=1-z/101 3-b=2-a/500")) == "error conflict"
    expect status_in_bytes() == ["a unknown refused=b:conflict", "c unknown refused=b:conflict"]
  })
}

fn rewind_primary() {
  expect report("a", primary("1-a/200")) == "ok"
  expect report("b", replica("1-a/200")) == "ok"
  expect report("a", primary("1-a/150")) == "error rewound"
}

test "a primary that lost its log's end is refused until it starts a new branch" {
  with_server(() => {
    rewind_primary()
    cut_power()
    expect_no_change(signed(stamped("a", primary("1-a/250"))), "error rewound")
    expect status_in_bytes() == ["a rewound", "b orphaned lag_bytes=0 loss_bytes=0"]
    expect report("a", primary("2-a/250", "2-a=1-a/150")) == "ok"
    expect status_in_bytes() == ["a primary", "b stranded stranded_bytes=50 loss_bytes=100"]
  })
}

test "forgetting a rewound primary takes it back, and a stale report doesn't rewind it" {
  with_server(() => {
    rewind_primary()
    expect ask("forget-node shop a") == "ok 0"
    expect report("a", primary("1-a/250")) == "ok"
    expect report("b", replica("1-a/250")) == "ok"
    expect report("a", primary("1-a/150"), skew: -5s) == "error stale"
    expect status_in_bytes() == ["a primary", "b healthy lag_bytes=0 loss_bytes=0"]
  })
}

test "whatever fails, a refusal's doubt and marks are saved together, and before any reply" {
  with_server(() => {
    expect report("a", primary("1-a/200")) == "ok"
    datagram = signed(stamped("a", primary("1-a/150", "2-b=1-a/100")))
    replies = simulate(() => tasks.map_index(2, i => send_datagram("sender{i}", datagram)))

    cut_power()  // This leaves just what was saved.
    wait(11s)    // Recovering from a fault takes a minute, so have the node go silent in every run.
    listing = ask("status shop")
    was_saved = listing == "ok 1\na rewound refused=a:rewound"
    was_dropped =
      listing == "ok 1\na silent lag=0.000 lag_bytes=0 catch_up=0.000 loss=0.000 loss_bytes=0"
    expect was_saved or (was_dropped and not replies.has("error rewound"))
  })
}

test "no report slips in between a primary's refusal and the record of it" {
  with_server(() => {
    expect report("a", primary("1-a/200")) == "ok"
    datagrams =
      [(150, 0s), (250, 1s)].map(((end, skew)) => signed(stamped("a", primary("1-a/{end}"), skew)))
    replies =
      simulate(only: [], () => tasks.map_index(2, i => send_datagram("sender{i}", datagrams[i])))
    expect replies == ["error rewound", "error rewound"] or replies == ["error stale", "ok"]
  })
}

test "a priority is on disk and logged with the operator's name once it's confirmed" {
  with_server(() => {
    expect report("b", replica("1-a/600")) == "ok"
    priority = each(0, 50, 100)
    since = checkpoint()
    expect ask("priority shop b {priority}") == "ok 0"
    expect since.log_lines().any(line => {
      line.replace(`"`, "").contains("ann set the priority of b in shop to {priority}")
    })

    cut_power()
    expect stored_rows().any(row => row.value.contains(`"priority":` + "{priority}"))
  })
}

test "a priority has to be a whole number up to 100, for a node that's listed" {
  with_server(() => {
    expect report("b", replica("1-a/600")) == "ok"
    expect report("z", primary("2-z/600"), skew: 15s) == "error clock"
    before = stored_rows()
    for unlisted in ["shop a", "shop z", "mail b"] {
      expect ask("priority {unlisted} 80") == "error missing"
    }

    for wrong in ["b 101", "b -1", "b +7", "b 1.5", "b", "b 7 7", "b {"9".repeat(30)}", "z 101"] {
      expect ask("priority shop {wrong}") == "error malformed"
    }

    expect stored_rows() == before
  })
}

// ## Choosing a copy to promote

// The lines of `failover shop`, without each loss in seconds.
fn failover_in_bytes() -> List<Text> {
  ask("failover shop").lines()[1..].map(line => {
    line.words().filter(word => not word.starts_with("loss=")).join(" ")
  })
}

fn candidate_names() -> Text {
  lines = failover_in_bytes().filter(line => line.contains(" candidate "))
  lines.map(line => "{line.cut(' ').0}").join(" ")
}

// Each of these nodes reports as a copy, at its position.
fn report_copies(copies: [(Str, Str)]) {
  for (node, at) in copies { expect report(node, replica(at)) == "ok" }
}

test "a planned switchover is safe once the primary has stopped and a copy has it all" {
  with_server(() => {
    expect ask("failover shop") == "error missing"
    expect report("a", primary("1-a/600")) == "ok"
    report_copies([("b", "1-a/600"), ("c", "1-a/550")])
    before = stored_rows()
    expect ask("failover shop").lines() == [
      "ok 4",
      "hold best=b primary=a:writing",
      "b candidate loss=0.000 loss_bytes=0 replay_bytes=0 strands=- priority=50",
      "c candidate loss=0.000+ loss_bytes=50 replay_bytes=0 strands=a,b priority=50",
      "a excluded health=primary priority=50",
    ]
    expect stored_rows() == before

    report_copies([("a", "1-a/620")])
    expect failover_in_bytes() == [
      "wait best=b primary=a:stopped",
      "b candidate loss_bytes=20 replay_bytes=0 strands=a priority=50",
      "c candidate loss_bytes=70 replay_bytes=0 strands=a,b priority=50",
      "a excluded health=orphaned priority=50",
    ]

    report_copies([("b", "1-a/620")])
    expect failover_in_bytes()[0] == "safe best=b primary=a:stopped"
    wait(11s)
    report_copies([("b", "1-a/620"), ("c", "1-a/550")])
    expect failover_in_bytes()[0] == "risky best=b primary=a:lost"
  })
}

test "after a crash, promoting the best candidate strands just the nodes that it named" {
  with_server(() => {
    unapplied = "replica 1-a/900 1-a/900 1-a/400"
    expect report("a", primary("1-a/1000")) == "ok"
    report_copies([("b", "1-a/700")])
    expect report("c", unapplied) == "ok"
    report_copies([("d", "1-a/950")])
    wait(11s)
    report_copies([("b", "1-a/700")])
    expect report("c", unapplied) == "ok"
    expect failover_in_bytes() == [
      "risky best=c primary=a:lost",
      "c candidate loss_bytes=100 replay_bytes=500 strands=a,d priority=50",
      "b candidate loss_bytes=300 replay_bytes=0 strands=a,c,d priority=50",
      "a excluded health=silent priority=50",
      "d excluded health=silent priority=50",
    ]

    expect report("c", primary("2-c/900", "2-c=1-a/900")) == "ok"
    expect status_in_bytes().filter(line => line.contains(" stranded ")).map(line => "{line[..1]}")
      == ["a", "d"]
    expect failover_in_bytes() == [
      "hold best=b primary=c:writing",
      "b candidate loss_bytes=200 replay_bytes=0 strands=c priority=50",
      "a excluded health=stranded priority=50",
      "c excluded health=primary priority=50",
      "d excluded health=stranded priority=50",
    ]
  })
}

test "a primary that's only cut off is writing as long as its copies get more" {
  with_server(() => {
    expect report("a", primary("1-a/600")) == "ok"
    report_copies([("b", "1-a/600")])
    for verdict in ["hold best=b primary=a:writing", "risky best=b primary=a:lost"] {
      wait(11s)
      report_copies([("b", "1-a/700")])
      expect failover_in_bytes() == [
        verdict,
        "b candidate loss_bytes=0 replay_bytes=0 strands=- priority=50",
        "a excluded health=silent priority=50",
      ]
    }
  })
}

test "a priority breaks ties, and lasts until its node is forgotten" {
  with_server(() => {
    unapplied = "replica 1-a/600 1-a/600 1-a/500"
    expect report("a", primary("1-a/600")) == "ok"
    expect report("b", unapplied) == "ok"
    report_copies([("c", "1-a/600"), ("d", "1-a/590"), ("e", "1-a/600")])
    expect candidate_names() == "c e b d"
    expect ask("priority shop b 80") == "ok 0" and ask("priority shop d 100") == "ok 0"
    expect candidate_names() == "b c e d"

    expect ask("priority shop c 0") == "ok 0"
    cut_power()
    expect report("b", unapplied) == "ok"
    report_copies([("c", "1-a/600")])
    expect candidate_names() == "b e d"
    expect failover_in_bytes().has("c excluded health=healthy priority=0")

    expect ask("forget-node shop c") == "ok 0"
    report_copies([("c", "1-a/600")])
    expect candidate_names() == "b c e d"
    expect failover_in_bytes()[2] == "c candidate loss_bytes=0 replay_bytes=0 strands=- priority=50"
    expect ask("priority shop z 80") == "error missing"
    expect ask("priority shop b 101") == "error malformed"
  })
}

test "a priority that's set while its node reports is kept, and one that races a forget isn't" {
  with_server(() => {
    report_copies([("b", "1-a/600"), ("c", "1-a/600")])
    commands = ["priority shop b 80", "priority shop c 90", "forget-node shop c"]
    simulate(only: [], () => {
      _ = tasks.all(
        () => report_copies([("b", "1-a/700")]),
        () => tasks.map_index(
          3,
          i => write_bytes("op{i}", "auth {test_token}\n{commands[i]}\n", 2s),
        ),
      )
    })

    report_copies([("c", "1-a/700")])
    expect failover_in_bytes()[1..] == [
      "b candidate loss_bytes=0 replay_bytes=0 strands=- priority=80",
      "c candidate loss_bytes=0 replay_bytes=0 strands=- priority=50",
    ]
  })
}

test "the operator waits for a candidate to fetch from a fuller copy that mustn't be promoted" {
  with_server(() => {
    expect report("a", primary("1-a/600")) == "ok"
    report_copies([("b", "1-a/500"), ("c", "1-a/600")])
    expect ask("priority shop c 0") == "ok 0"
    wait(11s)
    report_copies([("b", "1-a/500"), ("c", "1-a/600")])
    expect failover_in_bytes() == [
      "wait best=b primary=a:lost",
      "b candidate loss_bytes=100 replay_bytes=0 strands=a,c priority=50",
      "a excluded health=silent priority=50",
      "c excluded health=orphaned priority=0",
    ]

    expect ask("priority shop b 0") == "ok 0"
    expect failover_in_bytes()[0] == "none best=- primary=a:lost"
  })
}

test "candidates are compared across a branch point by the bytes that they share" {
  with_server(() => {
    expect report("a", primary("1-a/900")) == "ok"
    report_copies([("c", "1-a/800"), ("d", "1-a/400")])
    expect report("b", primary("2-b/600", "2-b=1-a/500")) == "ok"
    report_copies([("e", "2-b/550"), ("f", "1-z/999")])
    expect failover_in_bytes() == [
      "hold best=e primary=b:writing",
      "e candidate loss_bytes=50 replay_bytes=0 strands=b priority=50",
      "d candidate loss_bytes=200 replay_bytes=0 strands=b,e priority=50",
      "a excluded health=stranded priority=50",
      "b excluded health=primary priority=50",
      "c excluded health=stranded priority=50",
      "f excluded health=unknown priority=50",
    ]
  })
}

test "a new primary that hasn't been heard as one hasn't stopped" {
  with_server(() => {
    expect report("a", primary("1-a/500")) == "ok"
    for pause in [0s, 11s] {
      wait(pause)
      report_copies([("b", "1-a/500")])
      expect report("c", replica("2-b/500", "2-b=1-a/500")) == "ok"
    }

    expect failover_in_bytes() == [
      "risky best=c primary=b:lost",
      "c candidate loss_bytes=0 replay_bytes=0 strands=- priority=50",
      "a excluded health=silent priority=50",
      "b excluded health=orphaned priority=50",
    ]
  })
}

test "an operator reads the verdict on each cluster in the fleet" {
  with_server(() => {
    expect ask("failover") == "ok 0"
    reports = [
      ("x a", primary("1-a/600"), 0s, "ok"),
      ("x c", replica("1-a/600"), 0s, "ok"),
      ("x b", primary("2-b/510", "2-b=1-a/500"), 15s, "error clock"),
      ("y a", primary("1-a/200"), 0s, "ok"),
      ("y b", replica("1-a/200"), 0s, "ok"),
      ("y a", primary("1-a/150"), 0s, "error rewound"),
      ("y a", replica("1-a/250"), 0s, "ok"),
    ]
    for (sender, rest, skew, reply) in reports {
      expect send_datagram("node", signed("{sender} {(Clock.now() + skew).ms()} {rest}")) == reply
    }

    before = stored_rows()
    expect ask("failover").lines()
      == ["ok 2", "x none best=- primary=- refused=b:clock", "y risky best=b primary=a:rewound"]
    expect ask("failover x").lines() == [
      "ok 3",
      "none best=- primary=- refused=b:clock",
      "a excluded health=unknown priority=50",
      "c excluded health=unknown priority=50",
    ]
    expect stored_rows() == before
  })
}

// ## Dropping a branch

fn history_lines() -> List<Text> { ask("history shop").lines()[1..].map(line => "{line}") }

fn report_wrong_generation() {
  expect report("a", primary("1-a/600")) == "ok"
  report_copies([("b", "1-a/600"), ("c", "9-c/500"), ("c", "1-a/600")])
}

test "dropping a wrong generation restores the history at once, until it's reported again" {
  with_server(() => {
    report_wrong_generation()
    expect status_in_bytes() == ["a unknown", "b unknown", "c unknown"]
    since = checkpoint()
    expect ask("forget-branch shop 9-c") == "ok 0"
    expect since.log_lines().any(line => {
      line.replace(`"`, "").contains("ann removed the branch 9-c from shop")
    })

    expect history_lines() == ["1-a origin=- end=600 current=true"]
    expect failover_in_bytes()[0] == "hold best=b primary=a:writing"
    level = "healthy lag=0.000 lag_bytes=0 catch_up=0.000 loss=0.000 loss_bytes=0"
    expect ask("status shop") == "ok 3\na primary\nb {level}\nc {level}"

    report_copies([("c", "9-c/200")])
    expect history_lines().last() == "9-c origin=- end=200 current=true"
    expect status_in_bytes()[..2] == ["a unknown", "b unknown"]
  })
}

test "the other branches, their dates and the priorities outlast a drop and a kill" {
  with_server(() => {
    promoted = primary("2-b/600", "2-b=1-a/500")
    expect report("a", primary("1-a/500")) == "ok"
    expect report("b", promoted) == "ok"
    report_copies([("a", "2-b/600"), ("c", "2-b/600")])
    expect ask("priority shop c 80") == "ok 0"
    date = ask("date shop 2-b/600")
    report_copies([("d", "9-d/10")])
    expect ask("forget-node shop d") == "ok 0"
    expect ask("forget-branch shop 9-d") == "ok 0"

    scenarios.kill()
    scenarios.start([])
    expect report("b", promoted) == "ok"
    report_copies([("a", "2-b/600"), ("c", "2-b/600")])
    expect date.starts_with("ok 1\n") and ask("date shop 2-b/600") == date
    expect ask("date shop 9-d/10") == "error missing"
    expect failover_in_bytes()[0] == "hold best=c primary=b:writing"
    expect history_lines()
      == ["1-a origin=- end=500 current=false", "2-b origin=1-a/500 end=600 current=true"]
  })
}

// Checks that nothing changes, and that the connection takes another command.
fn expect_needed(branch: Str) {
  before = stored_rows()
  listing = ask("history shop")
  expect ask("forget-branch shop {branch}\nhistory shop") == "error needed\n{listing}"
  expect stored_rows() == before
}

test "a branch is needed while a listed node is on it, or it's the only one" {
  with_server(() => {
    expect report("a", primary("1-a/600")) == "ok"
    positions =
      each("9-c/500 1-a/600 1-a/600", "1-a/600 9-c/500 1-a/600", "1-a/600 1-a/600 9-c/500")
    expect report("c", "replica {positions}") == "ok"
    expect history_lines().size == 2
    expect_needed("9-c")
    expect ask("forget-node shop c") == "ok 0"
    expect ask("forget-branch shop 9-c") == "ok 0"
    expect ask("forget-node shop a") == "ok 0"
    expect_needed("1-a")
  })
}

test "a branch that another starts from is needed" {
  with_server(() => {
    expect report("a", primary("1-a/500")) == "ok"
    expect report("a", primary("3-a/700", "2-b=1-a/500 3-a=2-b/600")) == "ok"
    for branch in ["1-a", "2-b"] { expect_needed(branch) }
  })
}

test "a lower generation can be dropped, but only once" {
  with_server(() => {
    expect report("a", primary("3-a/600")) == "ok"
    report_copies([("c", "1-z/50"), ("c", "3-a/600")])
    expect ask("forget-branch shop 1-z") == "ok 0"
    expect history_lines() == ["3-a origin=- end=600 current=true"]
    expect ask("forget-branch shop 1-z") == "error missing"
  })
}

test "a drop has to name a branch that its cluster has" {
  with_server(() => {
    expect report("a", primary("1-a/600")) == "ok"
    before = stored_rows()
    for unknown in ["mail 1-a", "shop 2-a"] {
      expect ask("forget-branch {unknown}") == "error missing"
    }

    for wrong in ["shop", "shop 1", "shop 1-a/600", "shop 0-a", "shop 1-a 1-a", "mail 1"] {
      expect ask("forget-branch {wrong}") == "error malformed"
    }

    expect stored_rows() == before
  })
}

test "a doubt stays through a drop" {
  with_server(() => {
    report_wrong_generation()
    expect report("z", primary("10-z/5"), skew: 15s) == "error clock"
    expect ask("forget-branch shop 9-c") == "ok 0"
    expect status_in_bytes() == ["a", "b", "c"].map(node => "{node} unknown refused=z:clock")
  })
}

test "whatever fails, a branch goes with its dates or not at all, and a confirmed drop is kept" {
  with_server(() => {
    report_wrong_generation()
    reply = simulate(() => {
      write_bytes("dropper", "auth {test_token}\nforget-branch shop 9-c\n", 2s).bytes().utf8_lossy()
    })

    cut_power()
    has_dates = stored_rows().count(row => row.table.contains("marks")) == 2
    was_dropped = history_lines() == ["1-a origin=- end=600 current=true"] and not has_dates
    was_kept = history_lines().last() == "9-c origin=- end=500 current=true" and has_dates
    expect was_dropped or (was_kept and reply != "ok 0\nok 0\n")
  })
}

test "a drop that races a report on its branch comes wholly before it, or is refused" {
  with_server(() => {
    report_wrong_generation()
    (_, reply) = simulate(only: [], () => {
      tasks.all(() => report_copies([("c", "9-c/200")]), () => ask("forget-branch shop 9-c"))
    })

    expect [("ok 0", 200), ("error needed", 500)].any(((answer, end)) => {
      reply == answer and history_lines().last() == "9-c origin=- end={end} current=true"
    })
  })
}

// Drops a branch that c told of before it was put right.
fn drop_after(mistake: Str, branch: Str) {
  expect report("c", mistake) == "ok"
  report_copies([("c", "1-a/600")])
  expect ask("forget-branch shop {branch}") == "ok 0"
}

test "a mistaken promotion can be dropped, but its branch point still can't be moved" {
  with_server(() => {
    expect report("a", primary("1-a/600")) == "ok"
    drop_after(replica("9-c/500", "9-c=1-a/400"), "9-c")
    expect status_in_bytes() == ["a primary", "c healthy lag_bytes=0 loss_bytes=0"]
    for _ in 0..each(0, 1, 2) { drop_after(replica("9-c/200"), "9-c") }
    cut_power()
    if each(false, true) {
      report_copies([("c", "9-c/200")])
      expect history_lines().last() == "9-c origin=- end=200 current=true"
    }

    expect report("c", replica("9-c/450", "9-c=1-a/300")) == "error conflict"
    expect report("c", replica("9-c/450", "9-c=1-a/400")) == "ok"
    expect history_lines().last() == "9-c origin=1-a/400 end=450 current=true"
  })
}

test "a lost rival isn't current when the winner is dropped, nor when it's dropped and comes back" {
  with_server(() => {
    for node in ["b", "c"] {
      expect report(node, primary("2-{node}/600", "2-{node}=1-a/500")) == "ok"
    }

    report_copies([("c", "1-a/500"), ("b", "1-a/500")])
    expect ask("forget-branch shop 2-b") == "ok 0"
    root = "1-a origin=- end=500 current=false"
    expect history_lines() == [root, "2-c origin=1-a/500 end=600 current=false"]

    expect ask("forget-branch shop 2-c") == "ok 0"
    expect history_lines() == ["1-a origin=- end=500 current=true"]
    cut_power()
    expect report("c", primary("2-c/520", "2-c=1-a/500")) == "ok"
    expect history_lines() == [root, "2-c origin=1-a/500 end=520 current=false"]
  })
}

test "a dropped branch stays rewound until its primary is forgotten" {
  with_server(() => {
    expect report("c", primary("2-c/700", "2-c=1-a/600")) == "ok"
    expect report("c", primary("2-c/650")) == "error rewound"
    drop_after(replica("2-c/650"), "2-c")
    cut_power()
    expect report("c", primary("2-c/750")) == "error rewound"
    if each(false, true) {
      expect report("d", replica("2-c/700", "2-c=1-a/600")) == "ok"
      expect report("c", primary("2-c/750")) == "error rewound"
      expect failover_in_bytes()[0] == "risky best=d primary=c:rewound"
    }

    expect ask("forget-node shop c") == "ok 0"
    expect report("c", primary("2-c/750")) == "ok"
  })
}

test "forgetting a cluster leaves nothing of its dropped branches" {
  with_server(() => {
    drop_after(replica("9-c/500", "9-c=1-a/400"), "9-c")
    expect ask("forget-cluster shop") == "ok 0"
    expect stored_rows().filter(row => row.key.contains("shop")).map(row => row.table)
      == ["forgotten"]
    expect report("c", replica("9-c/500", "9-c=1-a/300")) == "ok"
  })
}

// ## A report that can't be saved

fn fail_disk() {
  scenarios.set_disk_fault(each(scenarios.DiskFault.full, :error))
}

fn mend_disk() {
  scenarios.set_disk_fault(:ok)
  wait(5s)  // The store tries the disk again in this time.
}

test "a promotion that can't be saved leaves its cluster in doubt until it's accepted" {
  with_server(() => {
    expect report("a", primary("1-a/600")) == "ok"
    report_copies([("d", "1-a/600")])
    fail_disk()
    expect report("a", primary("1-a/700")) == "error down"
    expect not ask("status shop").contains("refused=")

    promotion = primary("2-b/900", "2-b=1-a/500")
    expect report("b", promotion) == "error down"
    in_doubt = "ok 2\na unknown refused=b:down\nd unknown refused=b:down"
    expect ask("status shop") == in_doubt

    mend_disk()
    expect report("a", primary("1-a/700")) == "ok"
    report_copies([("d", "1-a/600")])
    expect ask("status shop") == in_doubt

    expect report("b", promotion) == "ok"
    expect status_in_bytes() == [
      "a stranded stranded_bytes=200 loss_bytes=400",
      "b primary",
      "d stranded stranded_bytes=100 loss_bytes=400",
    ]
  })
}

test "a stale report raises no doubt, even while the store takes no change at all" {
  with_server(() => {
    expect report("a", primary("1-a/600")) == "ok"
    overtaken = signed(stamped("b", primary("2-b/900", "2-b=1-a/500")))
    report_copies([("b", "1-a/600")])
    scenarios.set_disk_fault(:error)
    expect report("a", primary("1-a/700")) == "error down"
    expect send_datagram("b", overtaken) == "error down"
    expect status_in_bytes() == ["a primary", "b healthy lag_bytes=0 loss_bytes=0"]
  })
}

test "a promotion that can't be saved leaves no doubt for a cluster that doesn't exist yet" {
  with_server(() => {
    fail_disk()
    expect report("b", primary("2-b/900", "2-b=1-a/500")) == "error down"
    mend_disk()
    expect report("a", primary("1-a/600")) == "ok"
    expect status_in_bytes() == ["a primary"]
  })
}

fn fail_to_save_promotion() {
  expect report("a", primary("1-a/600")) == "ok"
  fail_disk()
  expect report("b", primary("2-b/900", "2-b=1-a/500")) == "error down"
  mend_disk()
}

test "a node that only an unsaved doubt names can be forgotten, once" {
  with_server(() => {
    fail_to_save_promotion()
    since = checkpoint()
    expect ask("forget-node shop b") == "ok 0"
    expect since.log_lines().any(line => line.replace(`"`, "").contains("ann removed the node b "))
    expect status_in_bytes() == ["a primary"]
    expect ask("forget-node shop b") == "error missing"
  })
}

test "an unsaved doubt that has ended doesn't return when its generation is dropped" {
  with_server(() => {
    fail_to_save_promotion()
    drop_after(replica("2-b/900"), "2-b")
    expect status_in_bytes() == ["a primary", "c healthy lag_bytes=0 loss_bytes=0"]
  })
}

test "when nodes tell of a promotion at once and the disk fails, it's either saved or in doubt" {
  with_server(() => {
    expect report("a", primary("1-a/600")) == "ok"
    scenarios.set_disk_fault(:error_after(each(0, 1, 2)), optional: true)
    replies = simulate(only: [], () => {
      tasks.map_index(3, i => {
        wait(i * 1ms)
        report("n{i}", replica("2-b/900", "2-b=1-a/500"))
      })
    })

    line = status_in_bytes()[0]
    if replies.has("ok") {
      expect line == "a stranded stranded_bytes=100 loss_bytes=400"
    } else {
      expect replies.all(reply => reply == "error down")
      expect line.starts_with("a unknown refused=n") and line.ends_with(":down")
    }
  })
}

type Sender = b | c
type Promoted = Int where 1 <= it <= 4
type Stamp = timely | skewed | overtaken
type DiskState = working | full | failing

type Event =
  | report(Sender, generation: Promoted, Stamp, DiskState)
  | forget_node(Sender, DiskState)
  | forget_cluster

data ShownDoubt { node: Sender, error: Text, generation: Int }

// What the replies have said, of a cluster in which both senders start out listed.
type Told {
  newest: Int = 1,
  listed: Set<Sender> = Set.of(Sender.all),
  doubts: List<ShownDoubt> = [],  // in the order that they were raised
}

fn with_disk(disk: DiskState, act: fn() -> Text) -> Text {
  if disk is :working { return act() }
  scenarios.set_disk_fault(if disk is :full { :full } else { :error }, optional: true)
  reply = act()
  mend_disk()
  reply
}

fn Told.start() -> Told {
  report_copies([("b", "1-a/600"), ("c", "1-a/600")])
  Told {}
}

fn Told.play(edit self, event: Event) {
  match event {
    :report(node, generation, stamp, disk) => {
      if stamp is :overtaken {
        report_copies([(node.name, "1-a/600")])
        @listed.add(node)
      }

      skew = match stamp {
        :timely => 0s
        :skewed => 15s
        :overtaken => -5s
      }

      reply = with_disk(disk, () => report(node.name, replica("{generation}-a/600"), skew))
      if stamp is not :overtaken { @hear(node, generation, reply) }
    }
    :forget_node(node, disk) => {
      is_known = @listed.has(node) or @doubts.any(doubt => doubt.node == node)
      reply = with_disk(disk, () => ask("forget-node shop {node.name}"))
      if reply == "error down" and disk is not :working { return }
      expect reply == if is_known { "ok 0" } else { "error missing" }
      _ = @listed.swap_remove(node)
      @doubts.retain(doubt => doubt.node != node)
    }
    :forget_cluster => {
      expect ask("forget-cluster shop") == "ok 0"
      self = Told.start()
    }
  }
}

fn Told.hear(edit self, node: Sender, generation: Int, reply: Str) {
  error = reply.strip_prefix("error ") else {
    expect reply == "ok"
    @newest = max(@newest, generation)
    @listed.add(node)
    @doubts.retain(doubt => doubt.generation > generation)
    return
  }

  // A doubt takes the place of a lower one, unless just one of the two could be saved.
  rivals = @doubts.filter(doubt => error == "down" or doubt.error != "down")
  if generation <= @newest or rivals.any(doubt => doubt.generation >= generation) { return }
  @doubts.retain(doubt => (doubt.error == "down") != (error == "down"))
  @doubts.push(ShownDoubt { node, error, generation })
}

fn Told.check(self) {
  verdict = failover_in_bytes()[0]
  fleet = ask("failover")
  ["ok 2", mail, shop] = fleet.lines()[..] else panic("there are two clusters")
  expect mail.starts_with("mail none best=- primary=a:") and not mail.contains("refused=")
  if @doubts.min_by(doubt => -doubt.generation) is some(doubt) {
    refused = " refused={doubt.node.name}:{doubt.error}"
    expect status_in_bytes().all(line => line.ends_with(refused) and not line.contains("healthy"))
    expect verdict == "none best=- primary=-{refused}" and shop == "shop {verdict}"
  } else {
    // The two verdicts can differ, since a node may go silent between the commands.
    expect verdict.contains(" primary=a:") and shop.contains(" primary=a:")
    expect not (ask("status shop") + verdict + shop).contains("refused=")
  }

  expect ask("history shop").contains("current=true") == @doubts.is_empty()
}

test "a cluster is in doubt just while a refused generation is open, whatever the disk does" (
  events: List<Event>,
) {
  with_server(() => {
    other = "mail a {Clock.now().ms()} {replica("1-a/0")}"
    expect send_datagram("other", signed(other)) == "ok"
    var told = Told.start()
    for event in events {
      told.play(event)
      told.check()
    }
  })
}

// ## A primary that loses bytes

test "a primary that stops and comes back short is refused, even after a kill" {
  with_server(() => {
    expect report("a", primary("1-a/600")) == "ok"
    report_copies([("a", "1-a/620"), ("b", "1-a/620")])
    scenarios.kill()
    scenarios.start([])
    for end in [610, 620] { expect report("a", primary("1-a/{end}")) == "error rewound" }
    report_copies([("b", "1-a/620")])
    expect status_in_bytes() == ["a rewound", "b orphaned lag_bytes=0 loss_bytes=0"]
    report_copies([("a", "1-a/620")])
    expect failover_in_bytes()[0] == "risky best=b primary=a:rewound"
  })
}

test "a switchover can be called off, and what a copy says isn't held against the primary" {
  with_server(() => {
    expect report("a", primary("1-a/600")) == "ok"
    report_copies([("a", "1-a/620"), ("b", "1-a/620")])
    expect report("a", primary("1-a/620")) == "ok"
    expect status_in_bytes() == ["a primary", "b healthy lag_bytes=0 loss_bytes=0"]
    report_copies([("b", "1-a/700")])
    expect report("a", primary("1-a/650")) == "ok"
  })
}

test "a primary that shows its loss as a copy has its branch marked, until it's forgotten" {
  with_server(() => {
    expect report("a", primary("1-a/600")) == "ok"
    report_copies([("b", "1-a/600"), ("a", "1-a/500")])
    cut_power()
    expect failover_in_bytes()[0] == "risky best=b primary=a:rewound"
    expect status_in_bytes()
      == ["a orphaned lag_bytes=100 loss_bytes=100", "b orphaned lag_bytes=0 loss_bytes=0"]
    expect report("a", primary("1-a/600")) == "error rewound"

    expect ask("forget-node shop a") == "ok 0"
    expect report("a", primary("1-a/600")) == "ok"
    expect status_in_bytes() == ["a primary", "b healthy lag_bytes=0 loss_bytes=0"]
  })
}

test "an old primary that's being rebuilt doesn't mark its branch" {
  with_server(() => {
    expect report("a", primary("1-a/600")) == "ok"
    report_copies([("c", "1-a/600")])
    expect report("a", replica("1-a/300", "2-b=1-a/600")) == "ok"
    expect report("b", primary("2-b/600", "2-b=1-a/600")) == "ok"
    report_copies([("a", "1-a/400")])
    expect status_in_bytes()[2] == "c healthy lag_bytes=0 loss_bytes=0"
    expect stored_rows().all(row => not row.value.contains(`rewound":true`))
  })
}

test "after a promotion, a copy isn't vouched for until it has left the rewound branch" {
  with_server(() => {
    expect report("a", primary("1-a/600")) == "ok"
    report_copies([("b", "1-a/600"), ("c", "1-a/500")])
    expect report("a", primary("1-a/500")) == "error rewound"
    report_copies([("c", "1-a/600")])
    expect report("c", primary("2-c/600", "2-c=1-a/600")) == "ok"
    expect ask("status shop").lines()[2]
      == "b unknown lag=0.000 lag_bytes=0 catch_up=0.000 loss=0.000 loss_bytes=0"

    report_copies([("c", "2-c/600")])
    expect failover_in_bytes()[0] == "risky best=b primary=c:stopped"
    for held in ["2-c/600 2-c/600 1-a/600", "2-c/600 1-a/600 2-c/600", "1-a/600 2-c/600 2-c/600"] {
      expect report("b", "replica {held}") == "ok"
      expect failover_in_bytes()[0] == "risky best=b primary=c:stopped"
    }

    if each(false, true) {
      report_copies([("b", "2-c/600")])
    } else {
      expect ask("forget-node shop a") == "ok 0"
    }

    expect failover_in_bytes()[0] == "safe best=b primary=c:stopped"
  })
}

// ## A primary that's being heard

test "a primary with a position left from before its promotion is writing until it's silent" {
  with_server(() => {
    promoted = "primary 2-b/500 1-a/520 1-a/500 2-b=1-a/500"
    expect report("a", primary("1-a/500")) == "ok"
    for pause in [0s, 11s] {
      wait(pause)
      expect report("b", promoted) == "ok"
      report_copies([("c", "2-b/500")])
    }

    expect status_in_bytes()[1].starts_with("b stranded ")
    expect failover_in_bytes()[0] == "hold best=c primary=b:writing"
    wait(11s)
    report_copies([("c", "2-b/500")])
    expect failover_in_bytes()[0] == "risky best=c primary=b:lost"
  })
}

test "a primary that goes on reporting isn't lost when the collector's clock steps back" {
  with_server(() => {
    expect report("a", primary("1-a/600")) == "ok"
    report_copies([("b", "1-a/600")])
    wait(3s)
    expect report("a", primary("1-a/700")) == "ok"
    scenarios.move_clock(-2s)
    expect report("a", primary("1-a/800"), skew: 2s) == "ok"
    expect failover_in_bytes()[0] == "hold best=b primary=a:writing"
  })
}
