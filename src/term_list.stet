// Reads a list of terms, which is one way to give the period.
import big { Integer, Nat }
import ./symbols { digits, respelled }

pub data TermList {
  first: Integer?,  // This is step 0's term, if she wrote it before a semicolon.
  repeating: List<Integer>,
  may_mark_thousands: Bool = false,  // It has a comma that may be inside a number, as in 1,000.
}

// Reads 1, 1, 1, 4 or the tutor's own [2; (1, 1, 1, 4)], with or without round brackets. Returns
// none for anything else, including one number by itself.
pub fn read(typed: Str) -> TermList? {
  text = respelled(typed)
  may_mark_thousands = has_thousands_comma(text)
  if inside(text, "[", "]") is some(form) {
    (first, rest) = form.cut(';')
    repeating = try read_terms(try rest)
    return TermList { first: try read_term(first), repeating, may_mark_thousands }
  }

  repeating = try read_terms(text)
  if repeating.size < 2 { none } else { TermList { first: none, repeating, may_mark_thousands } }
}

// Whether any comma has a digit just before it, and exactly three just after it.
fn has_thousands_comma(text: Str) -> Bool {
  for at in 1..text.size {
    if text[at] == ',' and text[at - 1].is_digit() and text.bytes.skip(at + 1, digits) == at + 4 {
      return true
    }
  }

  false
}

fn read_terms(text: Str) -> List<Integer>? {
  var terms = List<Integer>()
  for part in (inside(text, "(", ")") else text).split(',') { terms.push(try read_term(part)) }
  terms
}

fn read_term(text: Str) -> Integer? { Nat.parse_decimal(text.trim(), text.size)?.to_integer() }

fn inside(text: Str, open: Str, close: Str) -> Str? {
  (try text.trim().strip_prefix(open)).strip_suffix(close)
}
