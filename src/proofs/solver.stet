// What each of the solver's passes leaves for the next, and why the three give the best biases.
part of solver

// Whether the bare bias of `first` is its lowest, or is forced by one that it goes before.
spec fn Problem.is_needed(self, bare: [Bias], first: Size) -> Bool {
  first < bare.size
    and bare.size <= @contenders.size
    and (bare[first] == @contenders[first].lowest() or any later in 0..first {
      @must_lead(first, later) and bare[first] == bare[later] + @bare_lead(first, later)
    })
}

proof fn Problem.stays_above_bare(self, bare: [Bias], other: [Bias], count: Size) {
  require count <= bare.size, @is_as_good(other, bare)
  require every first in 0..bare.size { @is_needed(bare, first) }
  claim every at in 0..count { bare[at] <= other[at] }

  if count > 0 { @stays_above_bare(bare, other, count - 1) }
}

// Whether `other` keeps at its bare bias each process that's narrowly led from `reached`.
spec fn Problem.denies_room(self, other: [Bias], bare: [Bias], reached: [Bias]) -> Bool {
  bare.size == @contenders.size
    and other.size == bare.size
    and reached.size == bare.size
    and every later in 0..bare.size {
      every first in later + 1..bare.size {
        if @is_narrow_lead(bare, first, reached[first], later) { other[later] <= bare[later] }
      }
    }
}

// Whether each of `reached` is the bare bias, or one that room for a secured pair could give.
spec fn Problem.could_reach(self, reached: [Bias], bare: [Bias]) -> Bool {
  reached.size == bare.size and bare.size == @contenders.size and every at, bias in reached {
    bias == bare[at] or (bias <= @contenders[at].highest() and @secures_any(bare, at))
  }
}

// Whether any bias up to these ceilings can be led as the bare biases lead it.
spec fn Problem.are_ceilings(self, ceilings: [Bias], bare: [Bias]) -> Bool {
  bare.size == @contenders.size
    and ceilings.size == bare.size
    and every first, ceiling in ceilings {
      @contenders[first].lowest() <= ceiling and every later in 0..first {
        if @is_secured(bare, first, later) { ceilings[later] <= ceiling - @bare_lead(first, later) }
      }
    }
}

// Whether each bias secures what the bare ones do, and has the full room unless it's at its
// ceiling.
spec fn Problem.fills(self, biases: [Bias], bare: [Bias], ceilings: [Bias]) -> Bool {
  biases.size <= bare.size
    and bare.size == @contenders.size
    and ceilings.size == bare.size
    and every at, bias in biases {
      @contenders[at].lowest() <= bias <= ceilings[at] and every later in 0..at {
        if @is_secured(bare, at, later) {
          bias >= biases[later] + @bare_lead(at, later)
            and (bias == ceilings[at] or bias >= biases[later] + @roomy_lead(at, later))
        }
      }
    }
}

// Whether each raise is for a pair that the bare biases secure, which a hopeless pair isn't.
spec fn Problem.is_called_for(self, biases: [Bias], bare: [Bias]) -> Bool {
  biases.size <= bare.size and bare.size == @contenders.size and every at, bias in biases {
    bias == @contenders[at].lowest() or any later in 0..at {
      @is_secured(bare, at, later) and bias <= biases[later] + @roomy_lead(at, later) + slack
    }
  }
}

proof fn Problem.loses_no_lead(self, bare: [Bias], biases: [Bias], other: [Bias]) {
  require @is_as_good(biases, bare), other.size == bare.size
  require every at, least in bare { least <= other[at] }
  require not @closes_on_a_lead(bare, biases)
  claim @keeps_leads(biases, other)
}

// These are the claims of `solve` that compare its biases with any others.
proof fn Problem.cannot_be_bettered(
  self,
  bare: [Bias],
  reached: [Bias],
  ceilings: [Bias],
  biases: [Bias],
) {
  require bare == @bare_biases(), @could_reach(reached, bare), ceilings == @ceilings(bare, reached)
  require biases.size == bare.size, @fills(biases, bare, ceilings), @is_called_for(biases, bare)
  require not @closes_on_a_lead(bare, biases)
  claim every other: List<Bias> {
    if @is_as_good(other, biases) { @is_as_good(biases, other) }
  }

  claim every other: List<Bias> {
    if @is_as_good(other, biases) and @spares_narrow_leads(other, biases) {
      every first, bias in biases {
        every later in 0..first {
          if @is_secured(biases, first, later) and other[first] > bias {
            bias >= biases[later] + @roomy_lead(first, later)
          }
        }
      }
    }
  }

  claim every other: List<Bias> {
    if @is_as_good(other, biases) { @keeps_leads(biases, other) }
  }

  // Whatever is as good as these biases lies between the bare ones and the ceilings.
  prove @is_as_good(biases, bare)
  prove every other: List<Bias> {
    if @is_as_good(other, biases) { @is_as_good(other, bare) }
  }

  prove every other: List<Bias> {
    if @is_as_good(other, bare) {
      every at, least in bare { least <= other[at] }
    }
  } by {
    @stays_above_bare(bare, other, bare.size)
  }

  prove every at, least in bare { least <= biases[at] }
  prove every later in 0..bare.size {
    every first in later + 1..bare.size {
      if @is_narrow_lead(bare, first, reached[first], later) {
        biases[later] == bare[later]
          and (@is_narrow_lead(biases, first, biases[first], later)
            or (@secures_any(biases, first)
              and @is_narrow_lead(biases, first, @contenders[first].highest(), later)))
      }
    }
  }

  prove every other: List<Bias> {
    if @is_as_good(other, bare) { @keeps_leads(biases, other) }
  } by {
    @loses_no_lead(bare, biases, other)
  }
}
