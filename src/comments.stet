// The comments at the end of a saved game. They're never judged, and never taken away.

pub type Comments {
  pub readonly lines: List<Text>,
  known: Set<Text>,  // the same lines, for looking one up among very many
}
  claim every line: Text { @known.has(line) == @lines.has(line) }

pub fn Comments.new() -> Comments { Comments { lines: [], known: Set() } }

pub fn Comments.add_if_new(edit self, line: Str) {
  claim @lines == if (old @lines).has(line) { old @lines } else { old @lines + [line] }

  if @known.add(line) { @lines.push(line) }
}
