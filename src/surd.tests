data Parts { whole: i16, roots: i16, denominator: i16 } where denominator != 0

fn Parts.surd(self) -> Surd { Surd.of(@whole, @roots, @denominator) }

fn Surd.estimate(self) -> F64 {
  whole = @whole.divide_to_float(@denominator) else panic("it's small")
  roots = @roots.divide_to_float(@denominator) else panic("it's small")
  whole + roots * F64(7).sqrt()
}

test "lowest terms keep the value" (parts: Parts) {
  expect parts.surd().equals(parts.whole, parts.roots, parts.denominator)
}

test "lowest terms have no common factor" (parts: Parts, scale: u8) {
  factor = Int(scale) + 1
  x = Surd.of(factor * parts.whole, factor * parts.roots, factor * parts.denominator)
  for k in 2..=factor {
    expect not [x.whole, x.roots, x.denominator].all(part => divides(k, part))
  }

  expect x == parts.surd()
}

fn divides(k: Int, part: Integer) -> Bool { part.to_int() is some(n) and n % k == 0 }

test "a whole number is one in any terms" {
  six_halves = Surd {
    whole: Integer.from_int(-6),
    roots: Integer.from_int(0),
    denominator: Integer.from_int(2),
  }

  expect six_halves.to_whole() == Integer.from_int(-3)
  expect each(Surd.of(-7, 0, 2), Surd.of(6, 2, 2)).to_whole() is none
}

test "sums and products agree with floats" (a: Parts, b: Parts) {
  x = a.surd()
  y = b.surd()
  expect (x.add(y).estimate() - (x.estimate() + y.estimate())).abs() < 1e-9
  expect (x.mul(y, 7).estimate() - x.estimate() * y.estimate()).abs() < 1e-4
}

test "negating and flipping are exact inverses" (parts: Parts) {
  x = parts.surd()
  expect x.add(x.neg()).equals(0, 0, 1)
  if x.flipped(7) is some(flipped) {
    expect x.mul(flipped, 7).equals(1, 0, 1)
  } else {
    expect parts.whole == 0 and parts.roots == 0
  }
}

test "a number is written in lowest terms" {
  expect Surd.of(-2, 2, 6).text(7) == "(√7 - 1)/3"
  expect Surd.of(-2, -3, -1).text(7) == "3√7 + 2"
  expect Surd.of(2, -1, 1).text(7) == "2 - √7"
  expect Surd.of(0, 2, -4).text(7) == "-√7/2"
  expect Surd.of(6, 0, 4).text(7) == "3/2"
  expect Surd.of(0, 0, 4).text(7) == "0"
}
