// The small values that requests are made of.

pub const max_name_size = 32
pub const max_content_size = 2_000

// The two callers in an introduction. This is all that the relay knows about who they are.
pub type Side = inventor | company

pub fn Side.other(self) -> Side {
  claim result != self

  match self {
    :inventor => :company
    :company => :inventor
  }
}

// The name of an introduction, or of what a referee vouches for.
pub type Name = Text where is_name(it)

// A fact's name, which ends with `!` if its owner's referee vouched for it.
pub type FactName = Text where is_name(it) or (it.strip_suffix("!") is some(bare) and is_name(bare))

pub fn is_vouched(name: FactName) -> Bool { name.ends_with("!") }

pub fn with_mark(name: Name) -> FactName { FactName("{name}!") }

pub fn without_mark(name: FactName) -> Name { Name(name.strip_suffix("!") else name) }

fn is_name(text: Str) -> Bool {
  1 <= text.size <= max_name_size and text.bytes.all(is_name_byte)
}

fn is_name_byte(byte: u8) -> Bool { byte is 'a'..='z' | '0'..='9' | '_' | '-' }

// A fact's value, or a chat message. With a control character, it could pass for a line of the
// relay's own on the other caller's screen.
pub type Content = Text where 1 <= it.size <= max_content_size and is_printable(it)

fn is_printable(text: Str) -> Bool {
  for char in text.chars {
    if char.is_unsafe_to_print() { return false }
  }

  true
}
