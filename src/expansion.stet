// The whole continued fraction of √n, and its period. Steps are numbered from 0, and step 0 works
// on √n itself, which isn't part of the cycle.
part proofs/expansion

import ./recurrence { Quotient, Root, is_reduced, start }

// The longest period that the tutor follows.
pub const max_period = 1_000_000

// The number that a step works on, however far the recurrence has to run to reach it.
pub spec fn true_quotient(root: Root, step: Int) -> Quotient {
  claim if step <= 0 { result == start } else { is_reduced(result, root) }

  if step <= 0 { start } else { root.next(true_quotient(root, step - 1)) }
}

pub spec fn true_term(root: Root, step: Int) -> Int { root.term(true_quotient(root, step)) }

// The offset and the denominator of what's left once a step's term is taken away.
pub spec fn true_leftover(root: Root, step: Int) -> (Int, Int) {
  x = true_quotient(root, step)
  (x.offset - true_term(root, step) * x.denominator, x.denominator)
}

// The cycle holds the quotients of steps 1 and on, as far as the first whose denominator is 1.
pub type Expansion { pub readonly root: Root, cycle: List<Quotient> }
  claim 1 <= @cycle.size <= max_period
  claim every at, x in @cycle { x == true_quotient(@root, at + 1) }
  claim every at, x in @cycle { (x.denominator == 1) == (at == @cycle.size - 1) }

pub data PeriodTooLong {}

// This never compares terms, which can repeat by chance. A denominator of 1 leaves √n minus its
// whole part over, as step 0 did, and from there every step has to repeat.
pub fn Expansion.of(root: Root) -> Expansion {
  claim if succeeds { result.root == root }
  claim if fails {
    every step in 1..=max_period { true_quotient(root, step).denominator != 1 }
  }

  var cycle = List<Quotient>(), x = start
  while cycle.size < max_period {
    invariant x == true_quotient(root, cycle.size)

    x = root.next(x)
    cycle.push(x)
    if x.denominator == 1 { return Expansion { root, cycle } }
  }

  fail PeriodTooLong {}
}

pub fn Expansion.period(self) -> Size { @cycle.size }

pub fn Expansion.quotient(self, step: Size) -> Quotient {
  claim result == true_quotient(@root, step)

  if step == 0 { return start }
  proof place_in_cycle(self, step)
  @cycle[(step - 1) % @cycle.size]
}

pub fn Expansion.term(self, step: Size) -> Int {
  claim result == true_term(@root, step)

  @root.term(@quotient(step))
}

// Whether a leftover has come up for the second time, by the end of this step.
pub fn Expansion.has_come_around(self, step: Size) -> Bool {
  claim if result {
    @period() <= step and true_leftover(@root, @period()) == true_leftover(@root, 0)
  }

  claim every later in 0..=step {
    every earlier in 0..later {
      if not result { true_leftover(@root, earlier) != true_leftover(@root, later) }
    }
  } by {
    leftovers_differ(self, earlier, later)
  }

  proof first_leftover_returns(self, @period())
  step >= @period()
}

// **The period is true.** Every term after the first comes back one period later, forever.
pub proof fn period_is_true(expansion: Expansion, step: Int) {
  require step >= 1
  claim true_term(expansion.root, step + expansion.period()) == true_term(expansion.root, step)

  period = expansion.period()

  // Both steps fall on the same place in the cycle.
  place_in_cycle(expansion, step)
  place_in_cycle(expansion, step + period)
  division_is_unique(step + period - 1, period, (step - 1) / period + 1, (step - 1) % period)
}

// Whether every term after the first comes back this many steps later.
pub spec fn repeats_every(root: Root, length: Int) -> Bool {
  every step: Int {
    if step >= 1 { true_term(root, step + length) == true_term(root, step) }
  }
}

// **The terms repeat every so many steps just when that's a multiple of the period.**
pub proof fn multiples_repeat(expansion: Expansion, length: Int) {
  require length >= 1
  claim repeats_every(expansion.root, length) == (length % expansion.period() == 0)

  if length % expansion.period() == 0 {
    prove repeats_every(expansion.root, length)
  } else {
    period_is_shortest(expansion, length, 1)
  }
}

// **No other length works,** apart from the period's multiples. Any other is broken at the end of
// each round, so it doesn't even settle in later.
pub proof fn period_is_shortest(expansion: Expansion, length: Int, rounds: Int) {
  require length >= 1, length % expansion.period() != 0, rounds >= 1
  claim true_term(expansion.root, rounds * expansion.period() + length)
    != true_term(expansion.root, rounds * expansion.period())

  period = expansion.period()

  // A round ends with the largest term.
  largest_term_is_last(expansion, rounds * period)

  // This step doesn't end a round, so its term is another.
  largest_term_is_last(expansion, rounds * period + length)
}

// **Step 0's leftover comes back at the end of each round,** and at no other step.
pub proof fn first_leftover_returns(expansion: Expansion, step: Int) {
  require step >= 1
  claim (true_leftover(expansion.root, step) == true_leftover(expansion.root, 0))
    == (step % expansion.period() == 0)

  period = expansion.period()
  place_in_cycle(expansion, step)
  x = true_quotient(expansion.root, step)
  prove (x.denominator == 1) == ((step - 1) % period == period - 1)
  prove ((step - 1) % period == period - 1) == (step % period == 0)
}
