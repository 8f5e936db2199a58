// Tells where a comment would take in more of a job than its writer meant it to.

// An editor may start a new line at any of these, as it does at LF.
const line_breaks: List<Text> = ["\r", "\u{b}", "\u{c}", "\u{85}", "\u{2028}", "\u{2029}"]

// The comment runs to the next LF, and needn't be UTF-8.
pub fn hides_a_line(comment: [u8]) -> Bool {
  text = comment.trim_end()
  line_breaks.any(line_break => text.contains(line_break))
}
