// The arithmetic by which Linux ranks its victims (oom_badness in mm/oom_kill.c). A process's
// badness is its size plus its bias in thousandths of the machine's memory. The highest dies first.

// The kernel never kills a process that has this bias.
pub const exempt_bias = -1000
pub const max_bias = 1000

// A value of /proc/PID/oom_score_adj.
pub type Bias = Int where exempt_bias <= it <= max_bias

// An amount of memory in KiB, up to all that 64 bits can address.
pub type Kib = Int where 0 <= it <= 1 << 54

// `total` is RAM plus swap, and `step` is the badness that one point of bias adds.
pub data Memory { total: Kib, step: Kib } where 0 < step <= total / 1000

// Returns none for a machine of under 1,000 pages, where a bias would have no effect.
pub fn Memory.of(total: Kib, page: Kib) -> Memory? {
  if page == 0 { return none }
  step = total / page / 1000 * page
  if step == 0 { return none }
  Memory { total, step }
}

pub fn Memory.badness(self, size: Kib, bias: Bias) -> Int { size + bias * @step }

// A difference in badness that always shows in /proc/PID/oom_score. That file rounds so coarsely
// that one score can span three thousandths of the memory.
fn Memory.visible_gap(self) -> Int { (3 * @total).ceil_div(1000) }

// How far the bias of a process of `size` has to be above that of a rival of `rival_size`, for the
// kernel's scores to show that it goes first. It's negative if size alone more than does that.
pub fn Memory.lead_needed(self, size: Kib, rival_size: Kib) -> Int {
  claim size + result * @step >= rival_size + @visible_gap()
  claim size + (result - 1) * @step < rival_size + @visible_gap()

  (rival_size + @visible_gap() - size).ceil_div(@step)
}

// What /proc/PID/oom_score shows since Linux 5.9 (proc_oom_score in fs/proc/base.c).
pub spec fn score(memory: Memory, size: Int, bias: Int) -> Int {
  (1000 + (size + bias * memory.step) * 1000 / memory.total) * 2 / 3
}

pub proof fn the_lead_shows_in_the_scores(
  memory: Memory,
  size: Kib,
  bias: Bias,
  rival_size: Kib,
  rival_bias: Bias,
) {
  require bias >= rival_bias + memory.lead_needed(size, rival_size)
  claim score(memory, size, bias) > score(memory, rival_size, rival_bias)
}

test "a step is a thousandth of the memory, in whole pages" {
  expect Memory.of(1_000_000, 4)?.step == 1000
  expect Memory.of(1_000_000, 16)?.step == 992
  expect Memory.of(3999, 4) is none
}

test "the lead covers the difference in size, and the rounding of the scores" {
  memory = Memory { total: 1_000_000, step: 1000 }
  expect memory.lead_needed(50_000, 300_000) == 253
  expect memory.lead_needed(50_000, 300_001) == 254
  expect memory.lead_needed(50_000, 50_000) == 3
  expect memory.lead_needed(300_000, 50_000) == -247
}
