// The small values that requests are made of.

pub const max_name_size = 32
pub const max_content_size = 2_000

// The two callers in an introduction. This is all that the relay knows about who they are.
pub type Side = inventor | company

pub fn Side.other(self) -> Side {
  claim result != self

  match self {
    :inventor => :company
    :company => :inventor
  }
}

// The name of a fact or of an introduction.
pub type Name = Text where 1 <= it.size <= max_name_size and it.bytes.all(is_name_byte)

fn is_name_byte(byte: u8) -> Bool { byte is 'a'..='z' | '0'..='9' | '_' | '-' }

// A fact's value, or a chat message. With a control character, it could pass for a line of the
// relay's own on the other caller's screen.
pub type Content = Text where 1 <= it.size <= max_content_size and is_printable(it)

fn is_printable(text: Str) -> Bool {
  for char in text.chars {
    if char.is_unsafe_to_print() { return false }
  }

  true
}
