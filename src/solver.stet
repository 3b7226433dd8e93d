// Finds the biases. Each pair of processes in a preference gives a constraint of the form "this
// bias is at least that one plus a lead", and since there are no cycles, three passes solve them:
//
// 1. From the precious end, find the lowest biases that give the order at today's sizes. A pair
//    that even the highest bias can't secure is given up, and raises nobody.
// 2. From the disposable end, find the highest biases that leave the secured pairs possible.
// 3. From the precious end again, add room for growth, as far as those ceilings allow. So room for
//    one preference never costs another.
import ./badness { Bias, Kib, Memory, exempt_bias, max_bias }

// A raised bias isn't lowered by this little, or it would follow every flutter in size.
const slack = 4

// A process, which may grow from `size` to `grown`. It has no group if it has stopped matching one.
pub data Contender { group: Size?, size: Kib, grown: Kib, start: Bias, current: Bias }
  where size <= grown

// `order` is a `Rules.order()`, and the contenders are sorted by group.
pub data Problem { memory: Memory, order: List<List<Bool>>, contenders: List<Contender> }

// Whether `first` needs a bias that puts it ahead of `later`. An exempt process stays exempt, and
// every other is ahead of it already.
fn Problem.must_lead(self, first: Size, later: Size) -> Bool {
  @contenders[first].start != exempt_bias
    and @contenders[later].start != exempt_bias
    and @contenders[first].group is some(a)
    and @contenders[later].group is some(b)
    and @order.get(a)?.get(b) == true
}

fn Problem.bare_lead(self, first: Size, later: Size) -> Int {
  @memory.lead_needed(@contenders[first].size, @contenders[later].size)
}

fn Problem.roomy_lead(self, first: Size, later: Size) -> Int {
  @memory.lead_needed(@contenders[first].size, @contenders[later].grown)
}

fn Problem.is_secured(self, biases: [Bias], first: Size, later: Size) -> Bool {
  @must_lead(first, later) and biases[first] >= biases[later] + @bare_lead(first, later)
}

fn Problem.floors(self) -> List<Bias> {
  var floors = List<Bias>()
  for first, contender in @contenders {
    var floor = contender.start
    for later in 0..first {
      if not @must_lead(first, later) { continue }
      needed = floors[later] + @bare_lead(first, later)
      if floor < needed <= max_bias { floor = needed }
    }

    floors.push(floor)
  }

  floors
}

fn Problem.ceilings(self, floors: [Bias]) -> List<Bias> {
  var ceilings = List<Bias>.filled(floors.size, max_bias)
  for later in reverse 0..floors.size {
    var ceiling = max_bias
    for first in later + 1..floors.size {
      if @is_secured(floors, first, later) {
        ceiling = min(ceiling, ceilings[first] - @bare_lead(first, later))
      }
    }

    ceilings[later] = ceiling
  }

  ceilings
}

fn Contender.steadied(self, wanted: Int) -> Int {
  if @start < wanted <= @current <= wanted + slack { @current } else { wanted }
}

// Returns a bias for each contender.
pub fn Problem.solve(self) -> List<Bias> {
  floors = @floors()
  ceilings = @ceilings(floors)
  var biases = List<Bias>()
  for first, contender in @contenders {
    var wanted: Int = contender.start
    for later in 0..first {
      if @is_secured(floors, first, later) {
        wanted = max(wanted, biases[later] + @roomy_lead(first, later))
      }
    }

    biases.push(min(contender.steadied(wanted), ceilings[first]))
  }

  biases
}
