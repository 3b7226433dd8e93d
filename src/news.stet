// Picks what a long-running watch prints, so that a quiet machine has a quiet log.
import ./keeper { Round }
import ./kernel { ProcessId }
import ./moves
import ./overlaps
import ./report
import ./rules { Preference, Rules }
import ./verdicts { Verdict }

// A verdict without its numbers, which change all the time.
type Gist =
  | met
  | short_of_room
  | idle
  | exempt
  | refused
  | shared
  | out_of_range
  | unplanned
  | too_low
  | unconfirmed

fn gist(verdict: Verdict) -> Gist {
  // So a watch can't stay silent when a preference stops being met.
  claim (result is :met | :short_of_room) == (verdict is :met(_, _))
  claim (result is :idle) == (verdict is :idle(_))

  match verdict {
    :met(_, :short(_)) => :short_of_room
    :met(_, _) => :met
    :idle(_) => :idle
    :unmet(_, :exempt) => :exempt
    :unmet(_, :refused(_, _)) => :refused
    :unmet(_, :shared(_)) => :shared
    :unmet(_, :out_of_range(_, _, _)) => :out_of_range
    :unmet(_, :unplanned) => :unplanned
    :unmet(_, :too_low(_)) => :too_low
    :unmet(_, :unconfirmed) => :unconfirmed
  }
}

// How things stood after the last round.
pub type News {
  gists: Map<Preference, Gist> = Map(),
  refused: Set<ProcessId> = Set(),
  overlapping: Set<Preference> = Set(),
  has_left_out: Bool = false,
}

pub fn News.new() -> News { News {} }

// Returns the lines for what's new in this round.
pub fn News.tell(edit self, wishes: Rules, round: Round) -> Text {
  known = replace(edit self, News())
  var text = ""
  for change in moves.net_changes(round.moves) {
    if change.failure is not none {
      @refused.add(change.process.id)
      if known.refused.has(change.process.id) { continue }
    }

    text += report.change_line(change)
  }

  for finding in verdicts.findings(wishes, round.snapshot, round.writes()) {
    now = gist(finding.verdict)
    @gists[finding.preference] = now
    if known.gists.get(finding.preference) != now {
      text += report.finding_line(wishes, round.snapshot.survey, finding)
    }
  }

  for overlap in overlaps.find(wishes, round.snapshot) {
    @overlapping.add(overlap.groups)
    if not known.overlapping.has(overlap.groups) { text += report.overlap_line(wishes, overlap) }
  }

  if round.snapshot.left_out is some(process) {
    @has_left_out = true
    if not known.has_left_out { text += report.left_out_line(process) }
  }

  text
}
