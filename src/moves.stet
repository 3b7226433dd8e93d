// The two ways in which a bias moves during a round, and what those moves add up to.
import ./badness { Bias }
import ./kernel { Instant, Process, ProcessId }

pub type Outcome =
  | made(Instant?)  // The instant is just after the write, if one could be read.
  | refused(Text)
  | unanswered  // It may still take effect.

// A request to give `process`, as it was measured, a new bias.
pub data Write { process: Process, bias: Bias, outcome: Outcome }

pub fn Write.is_made(self) -> Bool { @outcome is :made(_) }

pub fn Write.made_at(self) -> Instant? {
  if @outcome is :made(instant) { instant } else { none }
}

// Why the write failed, if it did.
pub fn Write.failure(self) -> Text? {
  match @outcome {
    :made(_) => none
    :refused(why) => why
    :unanswered => "the kernel didn't answer"
  }
}

// Nobody wrote to `process`, but it seems to have got `bias` from a write to another, which was
// made at `made_at`.
pub data Carry { process: Process, bias: Bias, made_at: Instant? }

pub type Move = written(Write) | carried(Carry)

pub fn writes_among(moves: [Move]) -> List<Write> {
  moves.filter_map(move => if move is :written(write) { write } else { none })
}

// What the owner is told: that `process` has ended up at `bias`, or why it couldn't be set to that.
pub data Change { process: Process, bias: Bias, failure: Text? }

fn Move.change(self) -> Change {
  match self {
    :written(write) => Change { process: write.process, bias: write.bias, failure: write.failure() }
    :carried(carry) => Change { process: carry.process, bias: carry.bias, failure: none }
  }
}

// Each write that failed, and where the other moves left each process that was written to. Planning
// again can move a bias twice, or there and back, which is no news.
pub fn net_changes(moves: [Move]) -> List<Change> {
  var net = List<Change>(), written = Set<ProcessId>()
  for move in moves {
    change = move.change()
    id = change.process.id
    if move is :written(write) and write.is_made() { written.add(id) }
    if change.failure is none
        and net.find_where(each => each.process.id == id and each.failure is none) is some(at) {
      net[at].bias = change.bias
    } else {
      net.push(change)
    }
  }

  net.filter(change => {
    change.failure is not none
      or (written.has(change.process.id) and change.bias != change.process.bias)
  })
}
