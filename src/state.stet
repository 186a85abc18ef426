// The stored rows, and the rule that every change to them has to keep. Each part in state/ has one
// job to do with them.
import server/saved_state
import server/store
import ./dates { Date, Dates }
import ./history { History, Promotion }
import ./pace { Pace, Sample }
import ./position { Branch, Generation, Name, Offset, Position }
import ./report { Progress, Report, Role }

part state/branches
part state/doubts
part state/forgetting
part state/priorities
part state/reading
part state/recording
part state/refusals
part state/rewinds
part state/rivals
part state/terms

// A node that hasn't been heard for longer than this is silent.
pub const max_silence = 10s

// Why a report wasn't recorded. README.md explains each.
pub type Refusal = clock | stale | conflict | rewound | full | down

// How much an operator would like a node promoted. At 0, it's never a candidate.
pub type Priority = Int where 0 <= it <= 100

const default_priority = 50

// A node's latest report, and its priority.
pub data Node {
  sent_at: Moment,
  heard_at: Moment,
  role: Role,
  progress: Progress,
  pace: Pace?,                           // none for a primary, and while the cluster has no head
  was_refused_as_rewound: Bool = false,  // of a report that came after this one
  priority: Priority = default_priority,
}

pub Node is store.Row { was_refused_as_rewound as "is_rewound" }

// A report from the future means that the clock was set back, so its age isn't known.
pub fn Node.is_reporting(self, now: Moment) -> Bool { 0s <= now - @heard_at <= max_silence }

pub fn Node.is_writing(self, branch: Branch) -> Bool {
  @role is :primary and @progress.written.branch == branch
}

pub data BranchRecord {
  origin: Position? = none,
  end: Offset = 0,                  // the furthest that any node has reported
  written: Offset = 0,              // the furthest WRITTEN of the node in its name, in either role
  has_lost: Bool = false,           // its primary gave way to a rival's
  is_marked_rewound: Bool = false,  // its primary came back short, and may have rewritten bytes
}

pub BranchRecord is store.Row { is_marked_rewound as "is_rewound" }

// What has been settled about a branch. It outlasts a drop, or the report that brings the branch
// back could move its branch point, revive a lost rival, or take back a rewound primary.
data Rulings { origin: Position? = none, has_lost: Bool = false, is_marked_rewound: Bool = false }

Rulings is store.Row { is_marked_rewound as "is_rewound" }

// A refused report that named a higher generation than its cluster knows.
pub data Doubt { node: Name, reason: Refusal, generation: Generation }

// What's left of a forgotten node, so that a late or repeated report doesn't bring it back.
data Forgotten { sent_at: Moment }

// Every key begins with the cluster's name.
pub type State {
  pub readonly nodes: store.Table<(Name, Name), Node> = store.Table(),
  pub readonly branches: store.Table<(Name, Branch), BranchRecord> = store.Table(),
  pub readonly doubts: store.Table<Name, Doubt> = store.Table(),
  dates: Dates = Dates(),
  forgotten: store.Table<(Name, Name), Forgotten> = store.Table(),
  dropped: store.Table<(Name, Branch), Rulings> = store.Table(),
}

pub State is store.Tables

pub const database = saved_state.Database<State>.new()

pub fn State.new() -> State { State {} }

// ## What every change has to keep

pub State is saved_state.Stored {
  fn rules(before: State, after: State, edit tx: saved_state.Tx) {
    history_only_grows = after.branches.all_changes(before.branches, (key, old_row, new_row) => {
      (cluster, branch) = key
      earlier = old_row else return after.keeps_permanent_rulings(before, key)
      later = new_row
        else return not after.has_cluster(cluster)
          or (not before.needs_branch(cluster, branch)
            and after.keeps_permanent_rulings(before, key))

      // Nearly every report just lengthens a branch, which takes no lookups here.
      is_alike = later.origin == earlier.origin and later.has_lost == earlier.has_lost
      later.end >= earlier.end
        and (later.origin is not none or earlier.origin is none)
        and (is_alike or after.keeps_permanent_rulings(before, key))
    })

    drops_keep_rulings = after.dropped.all_changes(before.dropped, (key, _, _) => {
      not after.has_cluster(key.0) or after.keeps_permanent_rulings(before, key)
    })

    is_kept = tx.keeps_rule(
      "no branch point moves, no branch gets shorter or goes while it's needed, and no lost rival returns",
      history_only_grows and drops_keep_rulings,
    )
    proved require is_kept

    if not tx.skips_proof {
      proved require if before.is_valid() { after.is_valid() }
    }
  }
}

// A branch point and a rival's defeat are for good. The mark of a rewound branch is left out, since
// forgetting its primary lifts it.
fn State.keeps_permanent_rulings(self, before: State, key: (Name, Branch)) -> Bool {
  earlier = before.rulings_on(key)
  later = @rulings_on(key)
  (earlier.origin is none or later.origin == earlier.origin)
    and (later.has_lost or not earlier.has_lost)
}
