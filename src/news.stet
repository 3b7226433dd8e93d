// Prints what's new in each round of a watch, so that a quiet machine has a quiet log.
import io
import ./keeper { Round }
import ./kernel { ProcessId }
import ./report { Item }
import ./rules { Preference, Rules }
import ./verdicts { Verdict }

// A verdict without its numbers, which change all the time.
type Gist =
  | met
  | short_of_room
  | idle
  | exempt
  | refused
  | shared
  | out_of_range
  | unplanned
  | too_low
  | unconfirmed

fn gist(verdict: Verdict) -> Gist {
  // So a watch can't stay silent when a preference stops being met.
  claim (result is :met | :short_of_room) == (verdict is :met(_, _))
  claim (result is :idle) == (verdict is :idle(_))

  match verdict {
    :met(_, :short(_)) => :short_of_room
    :met(_, _) => :met
    :idle(_) => :idle
    :unmet(_, :exempt) => :exempt
    :unmet(_, :refused(_, _)) => :refused
    :unmet(_, :shared(_)) => :shared
    :unmet(_, :out_of_range(_, _, _)) => :out_of_range
    :unmet(_, :unplanned) => :unplanned
    :unmet(_, :too_low(_)) => :too_low
    :unmet(_, :unconfirmed) => :unconfirmed
  }
}

// What an item says, as far as that can be news.
type Topic = failure(ProcessId) | verdict(Preference, Gist) | overlap(Preference) | left_out

// A change that was made has none, since it's always news.
fn topic(item: Item) -> Topic? {
  match item {
    :change(change) => change.failure.map(_ => Topic.failure(change.process.id))
    :finding(finding) => :verdict(finding.preference, gist(finding.verdict))
    :overlap(overlap) => :overlap(overlap.groups)
    :left_out(_) => :left_out
  }
}

// What the owner is known to have been told of the last round, and whether the last write was lost.
pub type News { told: Set<Topic> = Set(), is_lost: Bool = false }

pub fn News.new() -> News { News {} }

// Has the next round report afresh.
pub fn News.forget(edit self) { @told = Set() }

pub fn News.tell(edit self, wishes: Rules, round: Round) {
  known = replace(edit @told, Set())
  var text = ""
  for item in report.items(wishes, round.snapshot, round.moves) {
    if topic(item) is some(subject) {
      @told.add(subject)
      if known.has(subject) { continue }
    }

    text += item.line(wishes, round.snapshot.survey)
  }

  if not text.is_empty() { @print(text) }
}

// Stdout.write won't do here, since it drops all that follows a failure, and doesn't say so.
fn News.print(edit self, text: Str) {
  // A write that failed may have left part of a line.
  io.write_stdout(if @is_lost { "\n{text}" } else { text }) catch e {
    if e.reason is :closed {
      // This ends the program by SIGPIPE, as a closed pipe does in the other commands.
      Stdout.write(text)
      _ = Stdout.flush()
    }

    if not @is_lost { Log.line("oomorder: output was lost: {e.reason}") }
    @is_lost = true
    @forget()
    return
  }

  @is_lost = false
}
