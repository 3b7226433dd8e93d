// The owner's wishes, and the file that states them.
import graph
import shlex
import ./badness { Kib, max_bias }
import ./growth { Growth }
import ./selectors { Kind, Selector }

// The most that a process may be raised to.
pub type Cap = Int where 0 <= it <= max_bias

// The processes that the owner calls by one name.
pub data Group { name: Text, growth: Growth, cap: Cap = max_bias }

// Every process in the group `first` should be killed before any in the group `later`.
pub data Preference { first: Size, later: Size }

// The group for the processes that no other name matches, and that hold more than `floor`.
pub data Others { group: Size, floor: Kib }

const others_name = "others"
const default_floor: Kib = 50 * 1024

// Groups are numbered from the most precious to the most disposable.
pub type Rules {
  pub readonly groups: List<Group> = [],
  pub readonly selectors: List<Selector> = [],
  pub readonly preferences: List<Preference> = [],
  pub readonly others: Others? = none,
} where preferences.all(each => each.later < each.first < groups.size)

// With no preferences, every bias belongs at its start.
pub fn Rules.empty() -> Rules { Rules {} }

pub type Mistake =
  | bad_line(number: Int, why: Text)
  | cycle(List<Text>)  // Each name goes before the next, and the last before the first.
  | no_preferences

pub fn Mistake.message(self) -> Text {
  match self {
    :bad_line(number, why) => "line {number}: {why}"
    :cycle(names) =>
      "the preferences are circular: {(names + names.first_items(1)).join(" before ")}"
    :no_preferences => "there are no preferences. Write one as in: indexer before controller"
  }
}

fn Rules.graph(self) -> graph.Graph {
  edges = @preferences.map(each => (Int(each.first), Int(each.later)))
  graph.Graph.from_edges(@groups.size, edges) else panic("each preference names two groups")
}

// Whether a chain of one or more preferences leads from the group `first` to the group `later`.
pub spec fn Rules.goes_before(self, first: Size, later: Size) -> Bool {
  claim if result { later < first < @groups.size and @asks_to_go_first(first) }
  decreases first

  any each in @preferences {
    each.first == first and (each.later == later or @goes_before(each.later, later))
  }
}

// Whether the group is on the left of some `before`.
pub spec fn Rules.asks_to_go_first(self, group: Size) -> Bool {
  any each in @preferences { each.first == group }
}

// `result[a][b]` says whether group a goes before group b, directly or by way of others.
pub fn Rules.order(self) -> List<List<Bool>> {
  claim result.size == @groups.size
  claim every first, row in result {
    row.size == @groups.size
      and every later, is_before in row { is_before == @goes_before(first, later) }
  }

  // A preference leads to a lower number, whose row is complete by then.
  var rows = List<List<Bool>>()
  for first in 0..@groups.size {
    stated = @preferences.filter(each => each.first == first)
    row = List.filled_by(@groups.size, later => {
      stated.any(each => each.later == later or rows[each.later][later])
    })

    rows.push(row)
  }

  rows
}

// The unstated preferences that link running groups by way of groups that aren't running. With
// "a before b before c" and no b, that's "a before c".
pub fn Rules.implied(self, is_running: [Bool]) -> List<Preference> {
  stated = @graph()
  var found = List<Preference>()
  for first in reverse 0..@groups.size {
    if not is_running[first] { continue }

    // allow(slow-guard): there is only one start to check.
    reached = stated.reached_along([first], (from, _) => from == first or not is_running[from])
    for later in 0..first {
      if reached[later] and is_running[later] and not stated.successors(first).has(u32(later)) {
        found.push(Preference { first, later })
      }
    }
  }

  found
}

// What the lines of a file say, before the groups have numbers.
type Draft {
  pairs: Set<(Text, Text)> = Set(),
  definitions: List<Definition> = [],
  growths: Map<Text, Growth> = Map(),
  caps: Map<Text, Cap> = Map(),
  floor: Kib? = none,
  described_at: Map<Text, Int> = Map(),  // A name's first definition, growth, cap or floor.
}

data Definition { name: Text, kind: Kind, pattern: Text }

// Whether the words read "a before b", "a before b before c" and so on.
fn is_chain(words: [Text]) -> Bool {
  words.size >= 3
    and words.size % 2 == 1
    and every at, word in words { (word == "before") == (at % 2 == 1) }
}

fn parse_cap(text: Str) -> Cap? { Cap.of(try text.to_u64()) }

fn Draft.add_line(edit self, number: Int, line: Str) {
  words = shlex.split(line, skip_comments: true)
    else fail Mistake.bad_line(number, "a quote isn't closed")
  if words.any(word => word.is_empty()) { fail Mistake.bad_line(number, "a word is empty") }
  name = words.first() else return

  if is_chain(words) {
    for at in 2..words.size by 2 { @pairs.add((words[at - 2], words[at])) }
  } else {
    @describe(number, name, words[1..])
    _ = @described_at.get_or_insert(name, number)
  }
}

// Adds what the rest of a line says about the name that it begins with.
fn Draft.describe(edit self, number: Int, name: Str, rest: [Text]) {
  match rest {
    ["=", kind_name, pattern] => {
      kind = Kind.from_name(kind_name)
        else fail Mistake.bad_line(number, "expected name, command or unit after =")
      @definitions.push(Definition { name, kind, pattern })
    }
    ["grows", amount] => {
      if @growths.has(name) { fail Mistake.bad_line(number, "{name} already has a growth") }
      @growths[name] = growth.parse(amount)
        else fail Mistake.bad_line(number, "expected a growth such as 50% or 200M")
    }
    ["at", "most", bias] => {
      if @caps.has(name) { fail Mistake.bad_line(number, "{name} already has a cap") }
      @caps[name] =
        parse_cap(bias) else fail Mistake.bad_line(number, "expected a bias from 0 to {max_bias}")
    }
    ["over", amount] => {
      if name != others_name {
        fail Mistake.bad_line(number, "only others can have a floor")
      }

      if @floor is not none { fail Mistake.bad_line(number, "others already has a floor") }
      @floor =
        growth.parse_size(amount) else fail Mistake.bad_line(number, "expected a size such as 50M")
    }
    else => fail Mistake.bad_line(
      number,
      "expected A before B, NAME = KIND PATTERN, NAME grows AMOUNT, NAME at most BIAS, "
        + "or others over SIZE",
    )
  }
}

// A name with no definition stands for the processes that have that name, and `others` for any.
fn Draft.selectors(self, numbers: Map<Text, Size>) -> List<Selector> {
  var found = @definitions.map(each => {
    Selector { group: number_of(numbers, each.name), kind: each.kind, pattern: each.pattern }
  })

  for name, group in numbers {
    if not @definitions.any(each => each.name == name) {
      pattern = if name == others_name { "*" } else { name }
      found.push(Selector { group, kind: :name, pattern })
    }
  }

  found
}

fn number_of(numbers: Map<Text, Size>, name: Str) -> Size {
  numbers.get(name) else panic("each name in a preference has a number")
}

fn Draft.finish(self) -> Rules {
  pairs = @pairs.keys()

  // A cap or a floor that no preference calls for is refused below, with its line.
  if pairs.is_empty() and @caps.is_empty() and @floor is none { fail Mistake.no_preferences }
  names = match take graph.dependency_order(pairs.map(pair => pair.0), pairs) {
    :sorted(names) => names
    :cycle(names) => fail Mistake.cycle(names)
  }

  var numbers = Map<Text, Size>()
  for number, name in names { numbers[name] = number }
  for name, line in @described_at {
    if not numbers.has(name) { fail Mistake.bad_line(line, "no preference mentions {name}") }
  }

  Rules {
    groups: names.map(name => Group {
      name,
      growth: @growths.get(name) else growth.default_growth,
      cap: @caps.get(name) else max_bias,
    }),
    selectors: @selectors(numbers),
    preferences: pairs.map(((first, later)) => {
      Preference { first: number_of(numbers, first), later: number_of(numbers, later) }
    }),
    others: numbers.get(others_name)
      .map(group => Others { group, floor: @floor else default_floor }),
  }
}

pub fn parse(text: Str) -> Rules {
  var draft = Draft {}
  for index, line in text.trim_prefix("\u{feff}").lines() { draft.add_line(index + 1, line) }
  draft.finish()
}
