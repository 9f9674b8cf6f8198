// The kinds of text that the input files hold.

// Text that can go on one line of a notice, a mail header or the operator's terminal.
pub type Line = Text where is_printable(it), "can't have a line break or a control character"

pub type Id = Line where not it.is_empty(), "can't be blank"

// A person's name. Records keep theirs as an Id, since an earlier release let white space pass.
pub type Name = Text
  where not it.is_blank(), "can't be blank",
    is_printable(it), "can't have a line break or a control character"

fn is_printable(text: Str) -> Bool { not text.chars.any(char => char.is_unsafe_to_print()) }
