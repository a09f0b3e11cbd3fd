// The entries in an introduction's transcript. Both callers read the same one.
import ./words { Content, Side }

pub type Event = joined(Side) | said(Side, Content)

pub fn Event.line(self, number: Int) -> Text {
  description = match self {
    :joined(side) => "JOINED {side.name}"
    :said(side, message) => "SAID {side.name} {message}"
  }

  "EVENT {number} {description}\n"
}
