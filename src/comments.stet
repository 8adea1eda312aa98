// The comments at the end of a saved game. They're never judged, and never taken away.
import unicode

pub type Comments {
  pub readonly lines: List<Text>,
  known: Set<Text>,  // the same lines, for looking one up among very many
}
  claim every line: Text { @known.has(line) == @lines.has(line) }

// It begins with all of the earlier comments, in their order.
pub spec fn Comments.continues(self, earlier: Comments) -> Bool {
  earlier.lines.size <= @lines.size and every at, line in earlier.lines { @lines[at] == line }
}

pub fn Comments.new() -> Comments { Comments { lines: [], known: Set() } }

// A comment runs from a line's first # to its end, less any white space there.
fn comment_in(line: Str) -> Text? {
  at = try line.find('#')
  unicode.trim(line[at..])
}

// The comments on a file's lines, in order and with any repeats.
pub fn Comments.of(typed: [Str]) -> Comments {
  lines = typed.filter_map(line => comment_in(line))
  Comments { known: Set.of(lines), lines }
}

pub fn Comments.add_if_new(edit self, line: Str) {
  claim @lines == if (old @lines).has(line) { old @lines } else { old @lines + [line] }

  if @known.add(line) { @lines.push(line) }
}
