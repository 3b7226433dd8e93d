// Finds the biases. Each pair of processes in a preference gives a constraint of the form "this
// bias is at least that one plus a lead", and since there are no cycles, three passes solve them:
//
// 1. From the precious end, find the *bare* biases: the lowest that give the order at today's
//    sizes. A pair that even the first's highest bias can't secure is given up, and raises nobody.
// 2. From the disposable end, find the *ceilings*: the highest that leave the secured pairs
//    possible.
// 3. From the precious end again, add room for growth and eviction, as far as those ceilings allow.
//    So room for one preference never costs another.
//
// The first of a pair that's given up may still be narrowly ahead, and the later then gets no room.
// If that lead only comes with the first's own room, the last two passes are repeated.
part proofs/solver

import ./badness { Bias, Kib, Memory, max_bias }

// A raised bias isn't lowered by this little, or it would follow every flutter in size.
const slack = 4

// A process, which may grow from `size` to `grown`, or lose its mapped files and shrink to
// `evicted`. With no group, it just goes back to its start. One that's stuck keeps its bias, and
// one that's held isn't raised.
pub data Contender {
  group: Size?,
  size: Kib,
  evicted: Kib,
  grown: Kib,
  start: Bias,
  current: Bias,
  cap: Bias = max_bias,
  is_stuck: Bool = false,
  is_held: Bool = false,
} where evicted <= size <= grown

pub fn Contender.lowest(self) -> Bias {
  if @is_stuck { @current } else { @start }
}

// The top of its range. A cap only limits raises, so one that started above its cap stays there.
pub fn Contender.highest(self) -> Bias {
  if @is_stuck { @current } else if @is_held { @start } else { max(@start, @cap) }
}

// `order` is a `Rules.order()`, and the contenders are sorted by group.
pub data Problem { memory: Memory, order: List<List<Bool>>, contenders: List<Contender> }

pub fn Problem.must_lead(self, first: Size, later: Size) -> Bool {
  @contenders[first].group is some(a)
    and @contenders[later].group is some(b)
    and @order.get(a)?.get(b) == true
}

fn Problem.bare_lead(self, first: Size, later: Size) -> Int {
  @memory.lead_needed(@contenders[first].size, @contenders[later].size)
}

fn Problem.roomy_lead(self, first: Size, later: Size) -> Int {
  @memory.lead_needed(@contenders[first].evicted, @contenders[later].grown)
}

fn Problem.is_secured(self, biases: [Bias], first: Size, later: Size) -> Bool {
  @must_lead(first, later) and biases[first] >= biases[later] + @bare_lead(first, later)
}

// Whether the kernel would kill `first` before `later` with these biases, by however little.
pub fn Problem.is_ahead(self, first: Size, bias: Bias, later: Size, later_bias: Bias) -> Bool {
  @must_lead(first, later)
    and @memory.badness(@contenders[first].size, bias)
      > @memory.badness(@contenders[later].size, later_bias)
}

// Whether `biases` don't secure this pair, but `first` is ahead if it has `bias`. Such a lead holds
// for as long as `later` isn't raised.
fn Problem.is_narrow_lead(self, biases: [Bias], first: Size, bias: Bias, later: Size) -> Bool {
  @is_ahead(first, bias, later, biases[later]) and not @is_secured(biases, first, later)
}

// Whether `first` secures a pair, so that room can raise it.
pub spec fn Problem.secures_any(self, biases: [Bias], first: Size) -> Bool {
  first < biases.size
    and biases.size == @contenders.size
    and any later in 0..first { @is_secured(biases, first, later) }
}

// Whether `other` raises nobody who is narrowly led under `biases`, or could be with more room.
pub spec fn Problem.spares_narrow_leads(self, other: [Bias], biases: [Bias]) -> Bool {
  other.size == @contenders.size and biases.size == other.size and every first in 0..other.size {
    every later in 0..first {
      if @is_narrow_lead(biases, first, biases[first], later)
          or (@secures_any(biases, first)
            and @is_narrow_lead(biases, first, @contenders[first].highest(), later)) {
        other[later] <= biases[later]
      }
    }
  }
}

// Whether `other` is allowed, and secures every pair that `biases` does.
pub spec fn Problem.is_as_good(self, other: [Bias], biases: [Bias]) -> Bool {
  other.size == @contenders.size and biases.size == other.size and every first, bias in other {
    @contenders[first].lowest() <= bias <= @contenders[first].highest()
      and every later in 0..first {
        if @is_secured(biases, first, later) { @is_secured(other, first, later) }
      }
  }
}

// Whether each process that's ahead under `other`, where it's no higher, is ahead under `biases`.
pub spec fn Problem.keeps_leads(self, biases: [Bias], other: [Bias]) -> Bool {
  biases.size == @contenders.size and other.size == biases.size and every first, bias in biases {
    every later in 0..first {
      if other[first] <= bias and @is_ahead(first, other[first], later, other[later]) {
        @is_ahead(first, bias, later, biases[later])
      }
    }
  }
}

// The first pass.
pub fn Problem.bare_biases(self) -> List<Bias> {
  claim result.size == @contenders.size
  claim every at, least in result {
    @contenders[at].lowest() <= least <= @contenders[at].highest()
  }

  claim every first in 0..result.size {
    every later in 0..first {
      if @must_lead(first, later)
          and result[later] + @bare_lead(first, later) <= @contenders[first].highest() {
        result[first] >= result[later] + @bare_lead(first, later)
      }
    }
  }

  claim every first in 0..result.size { @is_needed(result, first) }

  var bare = List<Bias>()
  for first, contender in @contenders {
    var least = contender.lowest()
    for later in 0..first {
      if not @must_lead(first, later) { continue }
      needed = bare[later] + @bare_lead(first, later)
      if least < needed <= contender.highest() { least = needed }
    }

    bare.push(least)
  }

  bare
}

// The second pass. Narrow leads are judged by the biases that the processes are known to have
// `reached`.
fn Problem.ceilings(self, bare: [Bias], reached: [Bias]) -> List<Bias> {
  require bare.size == @contenders.size, reached.size == bare.size
  proved require every at, least in bare { least <= @contenders[at].highest() }
  claim result.size == bare.size
  claim every at, ceiling in result { bare[at] <= ceiling <= @contenders[at].highest() }
  claim @denies_room(result, bare, reached)
  claim every later in 0..result.size {
    every first in later + 1..result.size {
      if @is_secured(bare, first, later) {
        result[later] <= result[first] - @bare_lead(first, later)
      }
    }
  }

  claim every other: List<Bias> {
    if @is_as_good(other, bare) and @denies_room(other, bare, reached) {
      every at, ceiling in result { other[at] <= ceiling }
    }
  }

  var ceilings = List<Bias>.filled(bare.size, max_bias)
  for later in reverse 0..bare.size {
    var ceiling: Int = @contenders[later].highest()
    for first in later + 1..bare.size {
      if @is_secured(bare, first, later) {
        ceiling = min(ceiling, ceilings[first] - @bare_lead(first, later))
      } else if @is_narrow_lead(bare, first, reached[first], later) {
        ceiling = min(ceiling, bare[later])
      }
    }

    ceilings[later] = ceiling
  }

  ceilings
}

fn Contender.steadied(self, wanted: Int) -> Int {
  if @start < wanted <= @current <= wanted + slack { @current } else { wanted }
}

// The third pass.
fn Problem.with_room(self, bare: [Bias], ceilings: [Bias]) -> List<Bias> {
  require bare.size == @contenders.size, ceilings.size == bare.size
  proved require @are_ceilings(ceilings, bare)
  claim result.size == bare.size
  claim @fills(result, bare, ceilings) and @is_called_for(result, bare)

  var biases = List<Bias>()
  for first, contender in @contenders {
    invariant biases.size == first

    var wanted: Int = contender.lowest()
    for later in 0..first {
      if @is_secured(bare, first, later) {
        wanted = max(wanted, biases[later] + @roomy_lead(first, later))
      }
    }

    biases.push(min(contender.steadied(wanted), ceilings[first]))
  }

  biases
}

// Whether some process has been given room, though it's narrowly led without it.
fn Problem.closes_on_a_lead(self, bare: [Bias], biases: [Bias]) -> Bool {
  any later, bias in biases {
    bias > bare[later]
      and any first in later + 1..biases.size { @is_narrow_lead(bare, first, biases[first], later) }
  }
}

// Returns a bias for each contender.
pub fn Problem.solve(self) -> List<Bias> {
  claim result.size == @contenders.size
  claim every at, bias in result {
    @contenders[at].lowest() <= bias <= @contenders[at].highest()
  }

  // A bias is only raised to lead a rival that it does then lead, so a hopeless pair raises nobody.
  // It's raised by no more than that rival's growth and its own eviction call for.
  claim every first, bias in result {
    bias == @contenders[first].lowest() or any later in 0..first {
      @is_secured(result, first, later)
        and bias <= result[later] + @roomy_lead(first, later) + slack
    }
  }

  // A pair is only given up if no biases could add it to those that are secured. So a hopeless pair
  // never costs another, and if any biases give the whole order, these do.
  claim every other: List<Bias> {
    if @is_as_good(other, result) { @is_as_good(result, other) }
  }

  // A process is only short of room if it can't go higher without giving up a secured pair, or
  // closing on one that narrowly leads.
  claim every other: List<Bias> {
    if @is_as_good(other, result) and @spares_narrow_leads(other, result) {
      every first, bias in result {
        every later in 0..first {
          if @is_secured(result, first, later) and other[first] > bias {
            bias >= result[later] + @roomy_lead(first, later)
          }
        }
      }
    }
  }

  // Room never costs a process its lead, however narrow.
  claim every other: List<Bias> {
    if @is_as_good(other, result) { @keeps_leads(result, other) }
  }

  bare = @bare_biases()
  var reached = copy bare
  var ceilings = @ceilings(bare, reached)
  var biases = @with_room(bare, ceilings)
  while @closes_on_a_lead(bare, biases) {
    invariant @could_reach(reached, bare) and ceilings == @ceilings(bare, reached)
    invariant @fills(biases, bare, ceilings) and @is_called_for(biases, bare)

    reached = List.filled_by(bare.size, at => max(reached[at], biases[at]))
    ceilings = @ceilings(bare, reached)
    biases = @with_room(bare, ceilings)
  }

  proof @cannot_be_bettered(bare, reached, ceilings, biases)
  biases
}
