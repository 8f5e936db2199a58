// Tells where a comment would take in more of a job than its writer meant it to.

// An editor may start a new line at any of these, as it does at LF.
const line_breaks: List<Text> = ["\r", "\u{b}", "\u{c}", "\u{85}", "\u{2028}", "\u{2029}"]

// The comment runs to the next LF, and needn't be UTF-8.
pub fn hides_a_line(comment: [u8]) -> Bool {
  text = comment.trim_end()
  line_breaks.any(line_break => text.contains(line_break))
}

// Taken as a comment, the end of `place MH#3 box 1 winch 1` would leave MH with no equipment, and
// so would that of `place MH #3 box 1 winch 1`.
pub fn cuts_a_name(before: Str, comment: [u8]) -> Bool {
  not comment.trim().is_empty()
    and before.words().list() is ["place", name]
    and (before.ends_with(name) or comment[0].is_digit())
}
