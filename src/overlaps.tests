import clock
import system { FakeDisk, FakeStdout }
import ./fake_kernel { FakeKernel }
import ./harness { apply, check }
import ./kernel { Kernel }

with Kernel = FakeKernel.new(),
  Fs, Disk, FileInfo, FileControl = FakeDisk.new(),
  Stdout, Console = FakeStdout.new(),
  Random = clock.FakeRandom.new()

test "a precious process that counts as a disposable one is pointed out" {
  _ = Kernel.spawn("controller", 100)
  _ = Kernel.spawn("controller-ui", 10)
  overlapping = """
    jobs before controller
    jobs = name *-ui
    controller = name controller*
    """
  expect apply(overlapping) == """
    set    controller-ui[102] from 0 to 118
    met    jobs before controller: scores 752 > 733; controller has room to grow by 28.0 MiB
    note   controller-ui[102] counts as jobs, but also matches controller

    """
}

// Each name matches the processes that have its letter in theirs. The preferences, the `=` lines
// and the alphabet each put the names in a different order.
pub const lettered = """
  z before m before a
  z before k
  m = name *m*
  k = name *k*
  z = name *z*
  a = name *a*
  a = name *a
  """

pub type Letter = a | k | m | z
pub type Naming = start(List<Letter>) | end_oldest

// The notes that are due, by their two names. They're worked out from the letters alone.
pub fn due_notes() -> List<(Text, Text)> {
  running = Kernel.running().entry_list().sorted_by(each => each.key)
  var notes = List<(Text, Text)>()
  for (first, later) in [("m", "a"), ("z", "a"), ("z", "k"), ("z", "m")] {
    found = running.first_where(each => {
      name = each.value.name
      ["m", "k", "z", "a"].first_where(letter => name.contains(letter)) == first
        and name.contains(later)
    }) else continue

    line = "note   {found.value.name}[{found.key}] counts as {first}, but also matches {later}\n"
    notes.push((first + later, line))
  }

  notes
}

// A report from its first note on.
pub fn notes_in(text: Str) -> Text { text[(text.find_bytes("note   ") else text.size)..] }

pub fn take_step(step: Naming) {
  match step {
    :start(letters) => _ = Kernel.spawn(letters.map(letter => letter.name).join(""), 1)
    :end_oldest => if Kernel.running().keys().min() is some(pid) { Kernel.end(pid) }
  }
}

test "whatever the processes match, check and apply end with a note for each risky pair of names" (
  steps: List<Naming>,
) {
  for step in steps { take_step(step) }
  notes = due_notes().map(note => note.1).join("")
  expect notes_in(apply(lettered)) == notes
  expect notes_in(check(lettered)) == notes
}
