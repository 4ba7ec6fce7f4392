// The characters that expressions and lists of terms are both written in.
pub const digits = ascii_set("0123456789")

// Other ways to type a symbol, each with the spelling that the readers know.
const spellings: List<(Text, Text)> = [
  ("√", " sqrt "),
  ("−", "-"),
  ("–", "-"),
  ("×", "*"),
  ("·", "*"),
  ("\u{a0}", " "),
]

pub fn respelled(typed: Str) -> Text {
  var text = typed.lower_ascii()
  for (from, to) in spellings { text = text.replace(from, to) }
  text
}
