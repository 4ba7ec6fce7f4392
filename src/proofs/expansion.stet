part of expansion

// The step after the cycle's last is the same as its first.
proof fn comes_around(expansion: Expansion) {
  claim true_quotient(expansion.root, expansion.period() + 1) == true_quotient(expansion.root, 1)

  last = true_quotient(expansion.root, expansion.period())
  prove last == expansion.cycle[expansion.period() - 1]
  prove last.denominator == 1 and last.offset == expansion.root.floor
}

proof fn place_in_cycle(expansion: Expansion, step: Int) {
  require step >= 1
  claim true_quotient(expansion.root, step) == expansion.cycle[(step - 1) % expansion.period()]
  decreases step

  period = expansion.period()
  if step > 1 {
    place_in_cycle(expansion, step - 1)
    comes_around(expansion)
    rounds = (step - 2) / period
    at = (step - 2) % period
    if at + 1 < period { division_is_unique(step - 1, period, rounds, at + 1) }
  }
}

// The cycle ends with twice the first term, and has that term nowhere else.
proof fn largest_term_is_last(expansion: Expansion, step: Int) {
  require step >= 1
  claim (true_term(expansion.root, step) == 2 * expansion.root.floor)
    == ((step - 1) % expansion.period() == expansion.period() - 1)

  place_in_cycle(expansion, step)
  x = true_quotient(expansion.root, step)
  prove (x.denominator == 1) == ((step - 1) % expansion.period() == expansion.period() - 1)
  quotient_bound(expansion.root.floor + x.offset, x.denominator, 2 * expansion.root.floor)
}

// Two steps that leave the same are followed by the same steps.
proof fn same_from_then_on(root: Root, a: Int, b: Int, steps: Int) {
  require a >= 0, b >= 0, steps >= 1, true_leftover(root, a) == true_leftover(root, b)
  claim true_quotient(root, a + steps) == true_quotient(root, b + steps)
  decreases steps

  if steps > 1 { same_from_then_on(root, a, b, steps - 1) }
}

proof fn leftovers_differ(expansion: Expansion, earlier: Int, later: Int) {
  require 0 <= earlier < later < expansion.period()
  claim true_leftover(expansion.root, earlier) != true_leftover(expansion.root, later)

  period = expansion.period()
  if true_leftover(expansion.root, earlier) == true_leftover(expansion.root, later) {
    // The earlier run would reach a denominator of 1 before the cycle's end.
    same_from_then_on(expansion.root, earlier, later, period - later)
  }
}
