// The lines of pasted text, without their comments.

// `indent` counts the characters that were trimmed from the start of the text.
internal data Line { number: Int, indent: Int, text: Str }

// CR LF comes first, so that it stays one break.
const line_breaks: List<Text> = ["\r\n", "\r", "\u{b}", "\u{c}", "\u{85}", "\u{2028}", "\u{2029}"]

// Text that's copied from a web page or a document often has no-break spaces, and line breaks other
// than LF. A comment that ran past one of those would swallow moves.
internal fn with_plain_spacing(text: Str) -> Text {
  var plain = text.replace("\u{a0}", " ")
  for line_break in line_breaks { plain = plain.replace(line_break, "\n") }
  plain
}

// Leaves out comments, blank lines and a byte-order mark.
internal fn meaningful_lines(text: Str) -> List<Line> {
  var lines = List<Line>()
  for index, line in text.trim_prefix("\u{feff}").lines() {
    (content, _) = line.cut('#')
    if content.is_blank() { continue }
    indent = content.size - content.trim_start().size
    lines.push(Line { number: index + 1, indent, text: content.trim() })
  }

  lines
}
