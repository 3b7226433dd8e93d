// Finds the biases. Each pair of processes in a preference gives a constraint of the form "this
// bias is at least that one plus a lead", and since there are no cycles, three passes solve them:
//
// 1. From the precious end, find the lowest biases that give the order at today's sizes. A pair
//    that even the first's highest bias can't secure is given up, and raises nobody.
// 2. From the disposable end, find the highest biases that leave the secured pairs possible.
// 3. From the precious end again, add room for growth and eviction, as far as those ceilings allow.
//    So room for one preference never costs another.
import ./badness { Bias, Kib, Memory, max_bias }

// A raised bias isn't lowered by this little, or it would follow every flutter in size.
const slack = 4

// A process, which may grow from `size` to `grown`, or lose its mapped files and shrink to
// `evicted`. With no group, it just goes back to its start. One that's stuck keeps its bias.
pub data Contender {
  group: Size?,
  size: Kib,
  evicted: Kib,
  grown: Kib,
  start: Bias,
  current: Bias,
  cap: Bias = max_bias,
  is_stuck: Bool = false,
} where evicted <= size <= grown

pub fn Contender.lowest(self) -> Bias {
  if @is_stuck { @current } else { @start }
}

// The top of its range. A cap only limits raises, so one that started above its cap stays there.
pub fn Contender.highest(self) -> Bias {
  if @is_stuck { @current } else { max(@start, @cap) }
}

// `order` is a `Rules.order()`, and the contenders are sorted by group.
pub data Problem { memory: Memory, order: List<List<Bool>>, contenders: List<Contender> }

pub fn Problem.must_lead(self, first: Size, later: Size) -> Bool {
  @contenders[first].group is some(a)
    and @contenders[later].group is some(b)
    and @order.get(a)?.get(b) == true
}

fn Problem.bare_lead(self, first: Size, later: Size) -> Int {
  @memory.lead_needed(@contenders[first].size, @contenders[later].size)
}

fn Problem.roomy_lead(self, first: Size, later: Size) -> Int {
  @memory.lead_needed(@contenders[first].evicted, @contenders[later].grown)
}

fn Problem.is_secured(self, biases: [Bias], first: Size, later: Size) -> Bool {
  @must_lead(first, later) and biases[first] >= biases[later] + @bare_lead(first, later)
}

// Whether `first` is stuck, and the kernel would kill it before `later`, by however little.
pub fn Problem.is_stuck_ahead(self, biases: [Bias], first: Size, later: Size) -> Bool {
  @contenders[first].is_stuck
    and @must_lead(first, later)
    and @memory.badness(@contenders[first].size, biases[first])
      > @memory.badness(@contenders[later].size, biases[later])
}

// Such a lead can't be secured, but it holds for as long as `later` isn't raised.
fn Problem.is_narrow_lead(self, biases: [Bias], first: Size, later: Size) -> Bool {
  @is_stuck_ahead(biases, first, later) and not @is_secured(biases, first, later)
}

// Whether `other` raises nobody who is narrowly led under `biases`.
pub spec fn Problem.spares_narrow_leads(self, other: [Bias], biases: [Bias]) -> Bool {
  other.size == @contenders.size and biases.size == other.size and every first in 0..other.size {
    every later in 0..first {
      if @is_narrow_lead(biases, first, later) { other[later] <= biases[later] }
    }
  }
}

spec fn Problem.is_none_stuck(self) -> Bool {
  every each in @contenders { not each.is_stuck }
}

// Whether these biases are allowed, and give the whole order at today's sizes.
spec fn Problem.is_solution(self, biases: [Bias]) -> Bool {
  biases.size == @contenders.size and every first, contender in @contenders {
    contender.lowest() <= biases[first] <= contender.highest() and every later in 0..first {
      if @must_lead(first, later) { biases[first] >= biases[later] + @bare_lead(first, later) }
    }
  }
}

spec fn Problem.has_full_room(self, biases: [Bias]) -> Bool {
  biases.size == @contenders.size and every first, bias in biases {
    every later in 0..first {
      if @must_lead(first, later) { bias >= biases[later] + @roomy_lead(first, later) }
    }
  }
}

// Whether `other` is allowed, and secures every pair that `biases` does.
pub spec fn Problem.is_as_good(self, other: [Bias], biases: [Bias]) -> Bool {
  other.size == @contenders.size and biases.size == other.size and every first, bias in other {
    @contenders[first].lowest() <= bias <= @contenders[first].highest()
      and every later in 0..first {
        if @is_secured(biases, first, later) { @is_secured(other, first, later) }
      }
  }
}

// Whether some bias has reached the top of its range.
spec fn Problem.is_any_at_the_top(self, biases: [Bias]) -> Bool {
  biases.size == @contenders.size and any at, bias in biases { bias == @contenders[at].highest() }
}

// Whether the ceiling of `later` is the top of its range, or is forced by one that goes before it.
spec fn Problem.is_forced(self, floors: [Bias], ceilings: [Bias], later: Size) -> Bool {
  later < floors.size
    and floors.size == @contenders.size
    and ceilings.size == floors.size
    and (ceilings[later] == @contenders[later].highest() or any first in later + 1..floors.size {
      @is_secured(floors, first, later)
        and ceilings[later] == ceilings[first] - @bare_lead(first, later)
    })
}

// A bias that's at its ceiling pushes another to its own, and so on up to the top of a range.
proof fn Problem.reaches_the_top(self, floors: [Bias], ceilings: [Bias], biases: [Bias], at: Size) {
  require at < biases.size,
    biases.size == floors.size,
    ceilings.size == floors.size,
    floors.size == @contenders.size
  require every later in 0..floors.size { @is_forced(floors, ceilings, later) }
  require every later, bias in biases { bias <= @contenders[later].highest() }
  require every first, bias in biases {
    every later in 0..first {
      if @is_secured(floors, first, later) { bias >= biases[later] + @bare_lead(first, later) }
    }
  }

  claim if biases[at] >= ceilings[at] { @is_any_at_the_top(biases) }
  decreases biases.size - at

  prove every first in at + 1..biases.size {
    if biases[first] >= ceilings[first] { @is_any_at_the_top(biases) }
  } by {
    @reaches_the_top(floors, ceilings, biases, first)
  }
}

// Whether the floor of `first` is its lowest bias, or is forced by one that it goes before.
spec fn Problem.is_held_up(self, floors: [Bias], first: Size) -> Bool {
  first < floors.size
    and floors.size <= @contenders.size
    and (floors[first] == @contenders[first].lowest() or any later in 0..first {
      @must_lead(first, later) and floors[first] == floors[later] + @bare_lead(first, later)
    })
}

proof fn Problem.stays_above_floors(self, floors: [Bias], other: [Bias], count: Size) {
  require count <= floors.size, @is_as_good(other, floors)
  require every first in 0..floors.size { @is_held_up(floors, first) }
  claim every at in 0..count { floors[at] <= other[at] }

  if count > 0 { @stays_above_floors(floors, other, count - 1) }
}

fn Problem.floors(self) -> List<Bias> {
  claim result.size == @contenders.size
  claim every at, floor in result {
    @contenders[at].lowest() <= floor <= @contenders[at].highest()
  }

  claim every first in 0..result.size {
    every later in 0..first {
      if @must_lead(first, later)
          and result[later] + @bare_lead(first, later) <= @contenders[first].highest() {
        result[first] >= result[later] + @bare_lead(first, later)
      }
    }
  }

  claim every other: List<Bias> {
    if @is_solution(other) {
      every at, floor in result { floor <= other[at] }
    }
  }

  claim every first in 0..result.size { @is_held_up(result, first) }

  var floors = List<Bias>()
  for first, contender in @contenders {
    var floor = contender.lowest()
    for later in 0..first {
      if not @must_lead(first, later) { continue }
      needed = floors[later] + @bare_lead(first, later)
      if floor < needed <= contender.highest() { floor = needed }
    }

    floors.push(floor)
  }

  floors
}

fn Problem.ceilings(self, floors: [Bias]) -> List<Bias> {
  require floors.size == @contenders.size
  proved require every at, floor in floors { floor <= @contenders[at].highest() }
  claim result.size == floors.size
  claim every at, ceiling in result { floors[at] <= ceiling <= @contenders[at].highest() }
  claim if @is_none_stuck() {
    every at in 0..result.size { @is_forced(floors, result, at) }
  }

  claim @spares_narrow_leads(result, floors)
  claim every later in 0..result.size {
    every first in later + 1..result.size {
      if @is_secured(floors, first, later) {
        result[later] <= result[first] - @bare_lead(first, later)
      }
    }
  }

  claim every other: List<Bias> {
    if @is_as_good(other, floors) and @spares_narrow_leads(other, floors) {
      every at, ceiling in result { other[at] <= ceiling }
    }
  }

  var ceilings = List<Bias>.filled(floors.size, max_bias)
  for later in reverse 0..floors.size {
    var ceiling: Int = @contenders[later].highest()
    for first in later + 1..floors.size {
      if @is_secured(floors, first, later) {
        ceiling = min(ceiling, ceilings[first] - @bare_lead(first, later))
      } else if @is_narrow_lead(floors, first, later) {
        ceiling = min(ceiling, floors[later])
      }
    }

    ceilings[later] = ceiling
  }

  ceilings
}

fn Contender.steadied(self, wanted: Int) -> Int {
  if @start < wanted <= @current <= wanted + slack { @current } else { wanted }
}

// Returns a bias for each contender.
pub fn Problem.solve(self) -> List<Bias> {
  claim result.size == @contenders.size
  claim every at, bias in result {
    @contenders[at].lowest() <= bias <= @contenders[at].highest()
  }

  // A bias is only raised to lead a rival that it does then lead, so a hopeless pair raises nobody.
  // It's raised by no more than that rival's growth and its own eviction call for.
  claim every first, bias in result {
    bias == @contenders[first].lowest() or any later in 0..first {
      @is_secured(result, first, later)
        and bias <= result[later] + @roomy_lead(first, later) + slack
    }
  }

  // If any biases give the whole order, these do.
  claim every other: List<Bias> {
    if @is_solution(other) { @is_solution(result) }
  }

  // They also leave the full room, unless a bias is stuck or has reached the top of its range.
  claim every other: List<Bias> {
    if @is_solution(other) and @is_none_stuck() and not @is_any_at_the_top(result) {
      @has_full_room(result)
    }
  }

  // A pair is only given up if no biases could add it to those that are secured. So a hopeless pair
  // never costs another.
  claim every other: List<Bias> {
    if @is_as_good(other, result) { @is_as_good(result, other) }
  }

  // A process is only short of room if it can't go higher without giving up a secured pair, or
  // closing on a stuck one that narrowly leads.
  claim every other: List<Bias> {
    if @is_as_good(other, result) and @spares_narrow_leads(other, result) {
      every first, bias in result {
        every later in 0..first {
          if @is_secured(result, first, later) and other[first] > bias {
            bias >= result[later] + @roomy_lead(first, later)
          }
        }
      }
    }
  }

  // Room never costs a stuck process its lead, however narrow.
  claim every other: List<Bias> {
    if @is_as_good(other, result) {
      every first in 0..result.size {
        every later in 0..first {
          if @is_stuck_ahead(other, first, later) { @is_stuck_ahead(result, first, later) }
        }
      }
    }
  }

  floors = @floors()
  ceilings = @ceilings(floors)
  var biases = List<Bias>()
  for first, contender in @contenders {
    invariant biases.size == first
    invariant every at, bias in biases { bias <= ceilings[at] }

    invariant every at, bias in biases {
      every later in 0..at {
        if bias < ceilings[at] and @is_secured(floors, at, later) {
          bias >= biases[later] + @roomy_lead(at, later)
        }
      }
    }

    // The ceilings leave each pair that the floors secure possible, so adding room costs none.
    invariant every at, bias in biases {
      bias >= @contenders[at].lowest() and every later in 0..at {
        if @is_secured(floors, at, later) { bias >= biases[later] + @bare_lead(at, later) }
      }
    }

    // Each raise is for a pair that the floors secure, which a hopeless pair isn't.
    invariant every at, bias in biases {
      bias == @contenders[at].lowest() or any later in 0..at {
        @is_secured(floors, at, later) and bias <= biases[later] + @roomy_lead(at, later) + slack
      }
    }

    var wanted: Int = contender.lowest()
    for later in 0..first {
      if @is_secured(floors, first, later) {
        wanted = max(wanted, biases[later] + @roomy_lead(first, later))
      }
    }

    biases.push(min(contender.steadied(wanted), ceilings[first]))
  }

  // Whatever is as good as these biases lies between the floors and the ceilings.
  prove @is_as_good(biases, floors)
  prove every other: List<Bias> {
    if @is_as_good(other, biases) { @is_as_good(other, floors) }
  }

  prove every other: List<Bias> {
    if @is_as_good(other, floors) {
      every at, floor in floors { floor <= other[at] }
    }
  } by {
    @stays_above_floors(floors, other, floors.size)
  }

  prove every at in 0..biases.size {
    if @is_none_stuck() and biases[at] >= ceilings[at] { @is_any_at_the_top(biases) }
  } by {
    @reaches_the_top(floors, ceilings, biases, at)
  }

  biases
}
