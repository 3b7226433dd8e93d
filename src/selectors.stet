// How the owner's words pick out processes.
import glob

// What a pattern is compared with, from the most specific to the least.
pub type Kind = command | name | unit

// The processes that match `pattern` belong to the group with this number.
pub data Selector { group: Size, kind: Kind, pattern: Text }

// What a process can be recognized by. `units` has each part of its control groups' paths.
pub data Identity { name: Text, arguments: List<Text> = [], units: List<Text> = [] }

// The kernel cuts a process's name to this many bytes.
pub const max_name_bytes = 15

// Recovers a name that the kernel has cut short, from the path of the program or its script.
fn Identity.full_name(self) -> Str {
  if @name.size >= max_name_bytes {
    start = @name.trim_suffix("\u{fffd}")  // The cut may have split a character.
    for argument in @arguments {
      (whole, after_slash) = argument.cut_last('/')
      file = after_slash else whole
      if file.starts_with(start) { return file }
    }
  }

  @name
}

fn Selector.matches(self, identity: Identity) -> Bool {
  match @kind {
    :command => glob.matches_wildcard(@pattern, identity.arguments.join(" "))
    :name => glob.matches_wildcard(@pattern, identity.name)
      or glob.matches_wildcard(@pattern, identity.full_name())
    :unit => identity.units.any(unit => glob.matches_wildcard(@pattern, unit))
  }
}

// The groups that a process matches, best match first. It belongs only to the first, so that no
// process ever has to go before itself.
pub fn matching_groups(selectors: [Selector], identity: Identity) -> List<Size> {
  selectors
    .filter(selector => selector.matches(identity))
    .sorted_by(selector => Int(selector.kind))
    .map(selector => selector.group)
}
