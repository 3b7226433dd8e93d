// The formats of the files in /proc. See proc(5).
import ./badness { Kib }

// `stack` is where the stack begins. It's 0 if that's hidden, or if the main thread has exited.
pub data Stat {
  name: Text,
  parent: Int,
  started: Int,
  stack: u64,
  has_main_thread: Bool = true,
  is_zombie: Bool = false,
}

// Reads /proc/PID/stat. A process chooses its own name, which may have spaces and parentheses.
pub fn parse_stat(text: Str) -> Stat? {
  (_, some(after_pid)) = text.cut('(') else return none
  (name, some(fields)) = after_pid.cut_last(')') else return none
  words = fields.words().list()
  stack = try words.get(25)
  (state, parent, thread_count, start_time) = (words[0], words[1], words[17], words[19])

  // The state is the main thread's, which the others may outlive.
  Stat {
    name,
    parent: try parent.to_int(),
    started: try start_time.to_int(),
    stack: try stack.to_u64(),
    has_main_thread: state != "Z",
    is_zombie: state == "Z" and thread_count == "1",
  }
}

// Adds up the lines with these labels, which look like "VmRSS:  1764 kB".
fn sum_of(text: Str, labels: [Str]) -> Kib? {
  lines = text.lines()
  var total: Kib = 0
  for label in labels {
    line = try lines.first_where(each => each.starts_with(label))
    amount = try Kib.of(try line.trim_prefix(label).trim_suffix("kB").trim().to_int())
    total = try Kib.of(total + amount)
  }

  total
}

// `mapped` is the part of the size that's pages of files, which leaves out shared memory.
pub data Footprint { size: Kib, mapped: Kib } where mapped <= size

// Reads /proc/PID/status. A kernel thread, or a thread that has exited, has no size.
pub fn parse_footprint(status: Str) -> Footprint? {
  size = try sum_of(status, ["VmRSS:", "VmSwap:", "VmPTE:"])
  mapped = try sum_of(status, ["RssFile:"])
  if mapped <= size { Footprint { size, mapped } } else { none }
}

// Reads the effective user from /proc/PID/status, where it follows the real one.
pub fn parse_user(status: Str) -> Int? {
  (_, some(users)) = status.cut_text("\nUid:") else return none
  (try users.words().get(1)).to_int()
}

pub fn parse_total_memory(meminfo: Str) -> Kib? { sum_of(meminfo, ["MemTotal:", "SwapTotal:"]) }

// Reads /proc/loadavg, which looks like "0.06 0.57 0.35 1/148 2626".
pub fn parse_last_pid(loadavg: Str) -> Int? { (try loadavg.words().get(4)).to_int() }

// A process that rewrites its command line may pad it with any number of zero bytes.
pub fn parse_arguments(cmdline: Str) -> List<Text> {
  cmdline.split(0).filter(argument => not argument.is_empty()).map(argument => copy argument)
}

// Reads /proc/PID/cgroup, whose lines look like "0::/system.slice/hass.service".
pub fn parse_units(cgroup: Str) -> List<Text> {
  var units = List<Text>()
  for line in cgroup.lines() {
    (_, some(path)) = line.cut('/') else continue
    for unit in path.split('/') {
      if not unit.is_empty() { units.push(unit) }
    }
  }

  units
}

test "a name can't pose as other fields" {
  name = each("cat", "", "a) S 1 (b", "two\nlines")
  fields = "R 1899 1899 1418 0 -1 4194304 105 0 0 0 0 0 0 0 20 0 1 0 3747 3133440 413 9 8 7 1407"
  expect parse_stat("1903 ({name}) {fields}\n")
    == Stat { name, parent: 1899, started: 3747, stack: 1407 }
  expect parse_stat("1903 ({name}) R 1899") is none
}

test "sizes count swap, and shared memory isn't a mapped file" {
  resident = "VmHWM:\t 9000 kB\nVmRSS:\t 1700 kB\nRssFile:\t 600 kB\nRssShmem:\t 900 kB\n"
  expect parse_footprint("{resident}VmPTE:\t 44 kB\nVmSwap:\t 8 kB\n")
    == Footprint { size: 1752, mapped: 600 }
  expect parse_footprint("Name:\tVmRSS: 1 kB\nState:\tZ (zombie)\n") is none
  expect parse_total_memory("MemTotal: 900 kB\nMemFree: 5 kB\nSwapTotal: 100 kB\n") == 1000
}

test "a process runs as its effective user, whatever its name says" {
  expect parse_user("Name:\tUid: 5 5\nUid:\t1000\t0\t7\t7\nGid:\t9\t9\t9\t9\n") == 0
  expect parse_user("Name:\tUid: 5 5\n") is none
}

expect parse_arguments("python3\0-m\0home assistant\0\0\0").join("|") == "python3|-m|home assistant"
expect parse_units("1:cpu:/\n0::/system.slice/a.service\n").join("|") == "system.slice|a.service"
