// Reads a design from text, which has one statement on each line, in any order:
//
//     ink NAME OPACITY [onto-wet OPACITY...]
//     region NAME INK [splittable]
//     overlap UPPER over LOWER
//
// Words are quoted as in a shell, and a # begins a comment.
import shlex
import ./design { Design, DesignError, Opacity }
import ./names { quoted }

pub type Problem =
  | bad_quoting
  | unknown_statement(Text)
  | malformed(Kind)
  | unknown_opacity(Text)
  | invalid(DesignError)

pub data BadLine { number: Int, problem: Problem }

// A statement only refers to the kinds above its own.
pub table Kind | form: Str {
  ink          | "ink NAME OPACITY [onto-wet OPACITY...]"
  region       | "region NAME INK [splittable]"
  overlap      | "overlap UPPER over LOWER"
}

data Statement { line_number: Int, kind: Kind, operands: List<Text> }

// Fails with a BadLine.
pub fn parse(text: Str) -> Design {
  var statements = split_statements(text), design = Design.new()
  statements.sort_by_int(statement => Int(statement.kind))
  for statement in statements {
    apply(edit design, statement) catch e {
      problem: Problem = match e {
        Problem(found) => found
        DesignError(reason) => :invalid(reason)
      }

      fail BadLine { number: statement.line_number, problem }
    }
  }

  design
}

fn split_statements(text: Str) -> List<Statement> {
  var statements = List<Statement>()

  // Some editors begin a file with a byte-order mark.
  for index, line in with_line_feeds(text.trim_prefix("\u{feff}")).lines() {
    number = index + 1
    words = shlex.split(line, skip_comments: true)
      else fail BadLine { number, problem: :bad_quoting }
    first = words.first() else continue
    kind = Kind.from_name(first) else fail BadLine { number, problem: :unknown_statement(first) }
    statements.push(Statement { line_number: number, kind, operands: words[1..] })
  }

  statements
}

// Turns each of Unicode's line breaks into LF. A comment would hide the line after any other.
fn with_line_feeds(text: Str) -> Text {
  var plain = text.replace("\r\n", "\n")
  for line_break in ["\r", "\u{b}", "\u{c}", "\u{85}", "\u{2028}", "\u{2029}"] {
    plain = plain.replace(line_break, "\n")
  }

  plain
}

fn apply(edit design: Design, statement: Statement) {
  words = statement.operands
  match statement.kind {
    :ink => match words {
      [name, opacity] => design.add_ink(name, parse_opacity(opacity))
      [name, opacity, "onto-wet", _, ..] =>
        design.add_ink(name, parse_opacity(opacity), words[3..].map(word => parse_opacity(word)))
      else => fail Problem.malformed(:ink)
    }
    :region => match words {
      [name, ink] => design.add_region(name, ink)
      [name, ink, "splittable"] => design.add_region(name, ink, is_splittable: true)
      else => fail Problem.malformed(:region)
    }
    :overlap => match words {
      [upper, "over", lower] => design.add_overlap(upper, lower)
      else => fail Problem.malformed(:overlap)
    }
  }
}

fn parse_opacity(word: Str) -> Opacity {
  Opacity.from_name(word) else fail Problem.unknown_opacity(word)
}

pub BadLine is Shown {
  fn text(self) -> Text {
    reason = match @problem {
      :bad_quoting => "a quote isn't closed, or a backslash is out of place"
      :unknown_statement(word) => "expected ink, region or overlap, but found {quoted(word)}"
      :malformed(kind) => "expected {kind.form}"
      :unknown_opacity(word) =>
        "expected transparent, translucent or opaque, but found {quoted(word)}"
      :invalid(error) => error.text()
    }

    "line {@number}: {reason}"
  }
}
