// What a report is made of, and the words for each part.
import printf
import unicode
import ./kernel { Process, ProcessId, Survey }
import ./moves { Change, Move }
import ./others { Snapshot }
import ./overlaps { Overlap }
import ./plan { Target }
import ./rules { Rules }
import ./verdicts { Closest, Finding, Obstacle, Room }

// One line of a report.
pub type Item = change(Change) | finding(Finding) | overlap(Overlap) | left_out(Process)

// The whole report, in order, on these moves and on how things stood after them.
pub fn items(wishes: Rules, snapshot: Snapshot, made: [Move]) -> List<Item> {
  findings = verdicts.findings(wishes, snapshot, moves.writes_among(made))
  var all = moves.net_changes(made).map(change => Item.change(change))
  all += findings.map(finding => Item.finding(finding))
  all += overlaps.find(wishes, snapshot).map(overlap => Item.overlap(overlap))
  if snapshot.left_out is some(process) { all.push(:left_out(process)) }
  all
}

pub fn Item.is_unmet(self) -> Bool {
  self is :finding(finding) and finding.verdict is :unmet(_, _)
}

pub fn Item.line(self, wishes: Rules, survey: Survey) -> Text {
  match self {
    :change(change) => change_line(change)
    :finding(finding) => finding_line(wishes, survey, finding)
    :overlap(overlap) => overlap_line(wishes, overlap)
    :left_out(process) => left_out_line(process)
  }
}

fn size_text(kib: Int) -> Text { printf.format_size(kib * 1024, :binary) }

fn label(process: Process) -> Text { "{process.name}[{process.id.pid}]" }

// A process chooses its own name, so the name mustn't be able to forge a line or move the cursor.
fn line(text: Str) -> Text { "{printf.replace_control_chars(text)}\n" }

fn room_text(later: Str, room: Room) -> Text {
  match room {
    :unlimited => "the kernel never kills {later}"
    :enough(kib) => "{later} has room to grow by {size_text(kib)}"
    :short(kib) => "{later} has room to grow by only {size_text(kib)}"
  }
}

fn obstacle_text(closest: Closest, obstacle: Obstacle) -> Text {
  Closest { first, later } = closest
  match obstacle {
    :exempt => "the kernel never kills {label(first)}, which is left that way"
    :refused(process, why) => "the bias of {label(process)} couldn't be set: {why}"
    :shared(partner) => "{label(first)} shares its bias with {partner.name}[{partner.pid}]"
    :out_of_range(needed, cap, to_pass) =>
      "to pass a size of {size_text(later.size)} and a bias of {to_pass}, "
        + "{label(first)} would need a bias of {needed}, and the most is {cap}"
    :unplanned => "the biases aren't yet as planned"
    :too_low(needed) => "{label(first)} has a bias of {first.bias}, and needs at least {needed}"
    :unconfirmed => "their sizes and biases should give the order, but the scores don't show it"
  }
}

fn idle_text(wishes: Rules, survey: Survey, group: Size) -> Text {
  name = wishes.groups[group].name
  taken = survey.processes.first_where(process => process.matched.has(group))
    else return "no process matches {name}"
  "{name} has no process of its own: {label(taken)} counts as {wishes.groups[taken.matched[0]].name}"
}

fn finding_line(wishes: Rules, survey: Survey, finding: Finding) -> Text {
  first = wishes.groups[finding.preference.first].name
  later = wishes.groups[finding.preference.later].name
  subject = "{first} before {later}{if finding.is_implied { " (implied)" } else { "" }}"
  line(match finding.verdict {
    :met(pair, room) => "met    {subject}: "
      + "scores {pair.first.score} > {pair.later.score}; {room_text(later, room)}"
    :unmet(pair, obstacle) => "UNMET  {subject}: {label(pair.first)} scores {pair.first.score} and "
      + "{label(pair.later)} scores {pair.later.score}; {obstacle_text(pair, obstacle)}"
    :idle(group) => "idle   {subject}: {idle_text(wishes, survey, group)}"
  })
}

fn overlap_line(wishes: Rules, overlap: Overlap) -> Text {
  first = wishes.groups[overlap.groups.first].name
  later = wishes.groups[overlap.groups.later].name
  line("note   {label(overlap.process)} counts as {first}, but also matches {later}")
}

fn left_out_line(process: Process) -> Text {
  holding = "{label(process)} holds {size_text(process.size)}"
  line("note   {holding}, but is protected and isn't one of the others")
}

pub fn change_line(change: Change) -> Text {
  what = "{label(change.process)} from {change.process.bias} to {change.bias}"
  line(if change.failure is some(why) { "FAILED to set {what}: {why}" } else { "set    {what}" })
}

pub fn unseen_line(id: ProcessId) -> Text {
  line("FAILED to restore process {id.pid}: it's running, but can't be measured")
}

// Lists the processes that are named or raised, in the order that the kernel would kill them now.
pub fn victim_table(wishes: Rules, targets: [Target]) -> Text {
  var rows: List<List<Text>> = [["GROUP", "PROCESS", "SIZE", "SCORE", "START", "BIAS", "PLANNED"]]
  for target in targets.sorted_by(each => -each.process.score) {
    process = target.process
    if process.matched.is_empty() and process.bias == target.start { continue }
    rows.push([
      if process.group() is some(group) { wishes.groups[group].name } else { "-" },
      label(process),
      size_text(process.size),
      "{process.score}",
      "{target.start}",
      "{process.bias}",
      "{target.wanted}",
    ])
  }

  unicode.format_table(rows, [:left, :left, :right, :right, :right, :right, :right])
}
