// The small values that requests are made of.

pub const max_name_size = 32

// The two callers in an introduction. This is all that the relay knows about who they are.
pub type Side = inventor | company

pub fn Side.other(self) -> Side {
  claim result != self

  match self {
    :inventor => :company
    :company => :inventor
  }
}

// The name of a fact or of an introduction.
pub type Name = Text where 1 <= it.size <= max_name_size and it.bytes.all(is_name_byte)

fn is_name_byte(byte: u8) -> Bool { byte is 'a'..='z' | '0'..='9' | '_' | '-' }
