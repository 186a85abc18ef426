// Draws reports, forgets and disk faults, and compares the doubt that's shown with a model that
// knows only what the replies have said.
import server/scenarios
import ../helpers { replica }
import ./steps {
  ask, failover_in_bytes, mend_disk, report, report_copies, send_datagram, signed, status_in_bytes,
  with_server,
}

with scenarios

type Sender = b | c
type Promoted = Int where 1 <= it <= 4
type Stamp = timely | skewed | overtaken
type DiskState = working | full | failing

type Event =
  | report(Sender, generation: Promoted, Stamp, DiskState)
  | forget_node(Sender, DiskState)
  | forget_cluster

data ShownDoubt { node: Sender, error: Text, generation: Int }

// What the replies have said, of a cluster in which both senders start out listed.
type Told {
  newest: Int = 1,
  listed: Set<Sender> = Set.of(Sender.all),
  doubts: List<ShownDoubt> = [],  // in the order that they were raised
}

fn with_disk(disk: DiskState, act: fn() -> Text) -> Text {
  if disk is :working { return act() }
  scenarios.set_disk_fault(if disk is :full { :full } else { :error }, optional: true)
  reply = act()
  mend_disk()
  reply
}

fn Told.start() -> Told {
  report_copies([("b", "1-a/600"), ("c", "1-a/600")])
  Told {}
}

fn Told.play(edit self, event: Event) {
  match event {
    :report(node, generation, stamp, disk) => {
      if stamp is :overtaken {
        report_copies([(node.name, "1-a/600")])
        @listed.add(node)
      }

      skew = match stamp {
        :timely => 0s
        :skewed => 15s
        :overtaken => -5s
      }

      reply = with_disk(disk, () => report(node.name, replica("{generation}-a/600"), skew))
      if stamp is not :overtaken { @hear(node, generation, reply) }
    }
    :forget_node(node, disk) => {
      is_known = @listed.has(node) or @doubts.any(doubt => doubt.node == node)
      reply = with_disk(disk, () => ask("forget-node shop {node.name}"))
      if reply == "error down" and disk is not :working { return }
      expect reply == if is_known { "ok 0" } else { "error missing" }
      _ = @listed.swap_remove(node)
      @doubts.retain(doubt => doubt.node != node)
    }
    :forget_cluster => {
      expect ask("forget-cluster shop") == "ok 0"
      self = Told.start()
    }
  }
}

fn Told.hear(edit self, node: Sender, generation: Int, reply: Str) {
  error = reply.strip_prefix("error ") else {
    expect reply == "ok"
    @newest = max(@newest, generation)
    @listed.add(node)
    @doubts.retain(doubt => doubt.generation > generation)
    return
  }

  // A doubt takes the place of a lower one, unless just one of the two could be saved.
  rivals = @doubts.filter(doubt => error == "down" or doubt.error != "down")
  if generation <= @newest or rivals.any(doubt => doubt.generation >= generation) { return }
  @doubts.retain(doubt => (doubt.error == "down") != (error == "down"))
  @doubts.push(ShownDoubt { node, error, generation })
}

fn Told.check(self) {
  verdict = failover_in_bytes()[0]
  fleet = ask("failover")
  ["ok 2", mail, shop] = fleet.lines()[..] else panic("there are two clusters")
  expect mail.starts_with("mail none best=- primary=a:") and not mail.contains("refused=")
  if @doubts.min_by(doubt => -doubt.generation) is some(doubt) {
    refused = " refused={doubt.node.name}:{doubt.error}"
    expect status_in_bytes().all(line => line.ends_with(refused) and not line.contains("healthy"))
    expect verdict == "none best=- primary=-{refused}" and shop == "shop {verdict}"
  } else {
    // The two verdicts can differ, since a node may go silent between the commands.
    expect verdict.contains(" primary=a:") and shop.contains(" primary=a:")
    expect not (ask("status shop") + verdict + shop).contains("refused=")
  }

  expect ask("history shop").contains("current=true") == @doubts.is_empty()
}

test "a cluster is in doubt just while a refused generation is open, whatever the disk does" (
  events: List<Event>,
) {
  with_server(() => {
    other = "mail a {Clock.now().ms()} {replica("1-a/0")}"
    expect send_datagram("other", signed(other)) == "ok"
    var told = Told.start()
    for event in events {
      told.play(event)
      told.check()
    }
  })
}
