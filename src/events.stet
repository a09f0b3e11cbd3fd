// The entries in an introduction's transcript. Both callers read the same one.
import ./offers { Label, Terms }
import ./vault { Disclosure }
import ./words { Content, Side }

pub type Event =
  | joined(Side)
  | said(Side, Content)
  | offered(Label, Terms)
  | withdrew(Label)
  | revealed(Disclosure)
  | retracted(Label)  // The fact had been revealed, and its owner's referee took back their word.

pub fn Event.line(self, number: Int) -> Text {
  description = match self {
    :joined(side) => "JOINED {side.name}"
    :said(side, message) => "SAID {side.name} {message}"
    :offered(label, terms) => "OFFERED {label.text()} {offers.terms_text(terms)}"
    :withdrew(label) => "WITHDREW {label.text()}"
    :revealed(disclosure) => "REVEALED {disclosure.label.text()} = {disclosure.value}"
    :retracted(label) => "RETRACTED {label.text()}"
  }

  "EVENT {number} {description}\n"
}

// Whether a request from `side` may add this event. Either side's offer can reveal a fact of
// either.
pub spec fn Event.can_come_from(self, side: Side) -> Bool {
  match self {
    :joined(author) | :said(author, _) => author == side
    :offered(label, _) | :withdrew(label) => label.owner == side
    :revealed(_) => true
    :retracted(_) => false
  }
}
