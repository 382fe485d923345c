// Which names a paste takes for one debtor, and which for a ledger's total.
import unicode

// Names that look alike have the same key, and one that shows nothing has none. The claims call
// this and not `name_key`, since a proof can only rely on such a call if it's optional.
pub fn key_of(debtor: Str) -> Text? {
  if debtor.is_blank() { none } else { unicode.name_key(try plain_words(debtor)) }
}

// A name with straight quotes, one space between its words, and nothing invisible, if any is left.
fn plain_words(name: Str) -> Text? {
  var plain = ""
  for char in name.chars {
    match char {
      '\u{2018}'..='\u{201b}' | '\u{2bc}' => plain.push('\'')  // such as ‘ and ’
      '\u{201c}'..='\u{201f}' => plain.push('"')               // such as “ and ”
      else => if not is_invisible(char) { plain.push_char(char) }
    }
  }

  words = unicode.words(plain)
  if words.is_empty() { none } else { words.join(" ") }
}

fn is_invisible(char: Char) -> Bool {
  unicode.is_default_ignorable(char) or (unicode.category(char) is :control and not char.is_space())
}

// Whether the key of a row's debtor is that of a ledger's total.
pub fn is_total(name: Str) -> Bool {
  label = name.strip_suffix(" :") else name.strip_suffix(":") else name
  label is "total" | "subtotal" | "grand total"
}
