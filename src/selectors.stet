// How the owner's words pick out processes.
import glob

// What a pattern is compared with, from the most specific to the least.
pub type Kind = command | name | unit

// The processes that match `pattern` belong to the group with this number.
pub data Selector { group: Size, kind: Kind, pattern: Text }

// What a process can be recognized by. `units` has each part of its control groups' paths.
pub data Identity { name: Text, arguments: List<Text> = [], units: List<Text> = [] }

// The kernel cuts a process's name to this many bytes.
pub const max_name_bytes = 15

// The parts of the command line that may name the program. Some programs, such as Chromium, rewrite
// the line as one text, in which a space ends the name unless the name is known to have spaces.
fn Identity.words(self) -> List<Str> {
  if @arguments is [title] and not @name.has(' ') { return title.split(' ').list() }
  @arguments.map(argument => argument[..])
}

// Recovers a name that the kernel has cut short, from the path of the program or its script.
fn Identity.full_name(self) -> Str {
  if @name.size >= max_name_bytes {
    start = @name.trim_suffix("\u{fffd}")  // The cut may have split a character.
    for word in @words() {
      (whole, after_slash) = word.cut_last('/')
      file = after_slash else whole
      if file.starts_with(start) { return file }
    }
  }

  @name
}

// A backslash stands for itself, as in the unit machine-qemu\x2d1.scope. To glob, it's an escape.
fn Selector.fits(self, text: Str) -> Bool {
  glob.matches_wildcard(@pattern.replace(`\`, `\\`), text)
}

fn Selector.matches(self, identity: Identity) -> Bool {
  match @kind {
    :command => @fits(identity.arguments.join(" "))
    :name => @fits(identity.name) or @fits(identity.full_name())
    :unit => identity.units.any(unit => @fits(unit))
  }
}

// The selectors that a process matches, best match first. It belongs only to the first one's group,
// so that no process ever has to go before itself.
pub fn matching(selectors: [Selector], identity: Identity) -> List<Selector> {
  selectors.filter(selector => selector.matches(identity)).sorted_by(selector => Int(selector.kind))
}

pub fn groups_of(selectors: [Selector]) -> List<Size> { selectors.map(selector => selector.group) }
