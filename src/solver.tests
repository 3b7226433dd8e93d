// Sizes here are in thousandths of the memory, so that one of them is worth one point of bias.
fn process(group: Size, size: Int, start: Bias = 0) -> Contender {
  Contender {
    group,
    size: size * 1000,
    evicted: size * 1000,
    grown: size * 1250,
    start,
    current: start,
  }
}

// Each group goes before all those with lower numbers.
fn chain(contenders: [Contender]) -> Problem {
  Problem {
    memory: Memory { total: 1_000_000, step: 1000 },
    order: List.filled_by(4, first => List.filled_by(4, later => later < first)),
    contenders,
  }
}

test "a small indexer is put ahead of a large controller, with room for it to grow" {
  expect chain([process(0, 400), process(1, 50)]).solve() == [0, 453]
}

test "nothing changes if size alone gives the order" {
  expect chain([process(0, 100, -200), process(1, 300, 7)]).solve() == [-200, 7]
  expect chain([]).solve() == []
}

test "each member of a group gets its own bias, against the worst rival" {
  contenders = [process(0, 40), process(0, 8, 100), process(1, 10), process(1, 60), process(1, 200)]
  expect chain(contenders).solve() == [0, 100, 103, 53, 0]
}

test "room is given up before a preference is" {
  expect chain([process(0, 800), process(1, 10), process(2, 5)]).solve() == [0, 992, 1000]
}

test "room for an eviction is given up before a preference is" {
  mapper = Contender { ..process(1, 600), evicted: 10_000 }
  expect chain([process(0, 500), mapper]).solve() == [0, 618]
  expect chain([process(0, 500), mapper, process(2, 5)]).solve() == [0, 402, 1000]
}

test "a hopeless pair raises nobody, and the other pairs are still secured" {
  expect chain([process(0, 100, 1000), process(1, 20), process(2, 10)]).solve() == [1000, 0, 18]
}

test "of two pairs that can't both be secured, the more precious one is" {
  expect chain([process(0, 100, 900), process(1, 200), process(2, 1)]).solve() == [900, 828, 0]
}

test "a bias follows a rival that shrinks, but not a flutter" {
  for (current, expected) in [(117, 118), (122, 122), (123, 118)] {
    expect chain([process(0, 100), Contender { ..process(1, 10), current }]).solve()
      == [0, expected]
  }

  expect chain([Contender { ..process(1, 10), current: 2 }]).solve() == [0]
}

type GroupNumber = Int where 0 <= it <= 3
type Thousandths = Int where 0 <= it <= 1000

// The kernel's formula, which the solver never uses.
fn kernel_score(size: Int, bias: Int) -> Int { (1000 + (size + bias * 1000) / 1000) * 2 / 3 }

test "the kernel's scores show the order after growth, unless the range has run out" (
  drawn: List<(GroupNumber, Thousandths, Bias)>,
) {
  contenders = drawn.sorted().map(((group, size, start)) => process(group, size, start))
  biases = chain(contenders).solve()
  has_range = contenders.all(each => each.grown / 1000 + max(each.start, 0) <= 500)
  for a, first in contenders {
    expect biases[a] >= first.start
    if not has_range { continue }
    for b, later in contenders[..a] {
      if later.group != first.group {
        expect kernel_score(first.size, biases[a]) > kernel_score(later.grown, biases[b])
      }
    }
  }
}

test "a rival that nobody can pass makes no difference to the others" (
  drawn: List<(GroupNumber, Thousandths, Bias)>,
  group: GroupNumber,
) {
  others = drawn.sorted().map(((number, size, start)) => process(number, min(size, 500), start))
  at = others.count(each => (each.group else 0) < group)

  // It's far enough ahead of the more precious processes to leave them all their room.
  var contenders = copy others
  contenders.insert(at, process(group, 1000, 1000))
  var biases = chain(contenders).solve()
  expect biases.remove(at) == 1000
  expect biases == chain(others).solve()
}
