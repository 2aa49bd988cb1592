// Shows the name of an ink or a region. A name comes from the design, so it mustn't be able to pass
// for another, add a step or drive the terminal.

// Returns the name as it is if it's one plain word, and otherwise in quotes.
pub fn shown(name: Str) -> Text {
  if name.is_empty() or name.char_list().any(c => needs_quotes(c)) { quoted(name) } else { name }
}

// Returns the name in double quotes, with \", \\ and a \xHH for each byte that's unsafe to print.
pub fn quoted(name: Str) -> Text {
  var text = "\""
  for c in name.chars {
    if c.is_unsafe_to_print() {
      for byte in c.text().bytes { text.add("\\x{byte.hex(2)}") }
    } else {
      if c is '"' | '\\' { text.push('\\') }
      text.push_char(c)
    }
  }

  text + "\""
}

fn needs_quotes(c: Char) -> Bool { c is '"' | '\\' or c.is_space() or c.is_unsafe_to_print() }
