part of expansion

// The step after the cycle's last is the same as its first.
proof fn comes_around(expansion: Expansion) {
  claim true_quotient(expansion.root, expansion.period() + 1) == true_quotient(expansion.root, 1)

  last = true_quotient(expansion.root, expansion.period())
  prove last == expansion.cycle[expansion.period() - 1]
  prove last.denominator == 1 and last.offset == expansion.root.floor
}

proof fn place_in_cycle(expansion: Expansion, step: Int) {
  require step >= 1
  claim true_quotient(expansion.root, step) == expansion.cycle[(step - 1) % expansion.period()]
  decreases step

  period = expansion.period()
  if step > 1 {
    place_in_cycle(expansion, step - 1)
    comes_around(expansion)
    rounds = (step - 2) / period
    at = (step - 2) % period
    if at + 1 < period { division_is_unique(step - 1, period, rounds, at + 1) }
  }
}

// The cycle ends with twice the first term, and has that term nowhere else.
proof fn largest_term_is_last(expansion: Expansion, step: Int) {
  require step >= 1
  claim (true_term(expansion.root, step) == 2 * expansion.root.floor)
    == ((step - 1) % expansion.period() == expansion.period() - 1)

  place_in_cycle(expansion, step)
  x = true_quotient(expansion.root, step)
  prove (x.denominator == 1) == ((step - 1) % expansion.period() == expansion.period() - 1)
  quotient_bound(expansion.root.floor + x.offset, x.denominator, 2 * expansion.root.floor)
}

proof fn whole_rounds_repeat(expansion: Expansion, length: Int) {
  require length >= 1, length % expansion.period() == 0
  claim every step: Int {
    if step >= 1 {
      true_term(expansion.root, step + length) == true_term(expansion.root, step)
    }
  } by {
    period = expansion.period()
    place_in_cycle(expansion, step)
    place_in_cycle(expansion, step + length)
    division_is_unique(
      step + length - 1,
      period,
      (step - 1) / period + length / period,
      (step - 1) % period,
    )
  }
}
