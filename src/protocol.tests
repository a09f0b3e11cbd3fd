import ./samples { Sample, wants }

expect parse_caller_request("OFFER a FOR b c|d = x =1, y= 2")
  == :offer("a", wants("b c|d"), "x =1, y= 2")

expect parse_caller_request("OFFER a FREE = x = 1") == :offer("a", wants(""), "x = 1")
expect parse_caller_request("OFFER a FREE=x") == :offer("a", wants(""), "x")

test "a slip in an offer never gives the fact away" {
  (line, refusal) = each(
    ("OFFER a = x", Refusal.bad_syntax),
    ("OFFER a FOR = x", Refusal.bad_syntax),
    ("OFFER a FREE b = x", Refusal.bad_syntax),
    ("OFFER a FOR b x", Refusal.bad_syntax),
    ("OFFER a FOR b c|d = x = 1", Refusal.bad_syntax),
    ("OFFER a FOR b = 100 name = ", Refusal.bad_syntax),
    ("OFFER a FOR b\t=\tx", Refusal.bad_syntax),
    ("OFFER a FREE=x=1", Refusal.bad_syntax),
    ("OFFER a FOR FREE = x", Refusal.bad_name),
    ("OFFER a FOR b| = x", Refusal.bad_name),
    ("OFFER a FOR b,c = x", Refusal.bad_name),
    ("OFFER a FOR b = ", Refusal.bad_text),
  )
  _ = parse_caller_request(line) catch e {
    expect e == refusal
    return
  }

  expect false
}

// Names and punctuation, from which a caller might make a condition, well formed or not.
table Piece | spelling: Str {
  name      | "budget"
  number    | "100"
  bar       | "|"
  equals    | "="
  greater   | ">"
  comma     | ","
}

type Word = List<Piece> where 1 <= it.size <= 3
type Wishes = List<Word> where 1 <= it.size <= 3

fn spell(wishes: Wishes) -> Text {
  wishes.map(word => word.map(piece => piece.spelling).join("")).join(" ")
}

test "an offer is refused, or has just the conditions and the value that were meant" (
  conditions: Wishes,
  value: Wishes,
) {
  line = "OFFER a FOR {spell(conditions)} = {spell(value)}"
  request = parse_caller_request(line) catch _ { return }
  expect request is :offer(_, terms, given)
    and offers.terms_text(terms) == "FOR {spell(conditions)}"
    and given == spell(value)
}

// A line whose only `=` is a spaced one is a well-formed offer, so nothing could tell that slip.
test "a value that an offer can have is accepted, and never taken for conditions" (value: Wishes) {
  text = spell(value)
  if " {text}".contains(" = ") { return }
  expect parse_caller_request("OFFER a FOR b = {text}") == :offer("a", wants("b"), Content(text))
  for slip in [" ", "=", " =", "= "] {
    line = "OFFER a FOR b{slip}{text}"
    if line.contains(" = ") { continue }
    expect parse_caller_request(line) fails :bad_syntax
  }
}

expect parse_referee_request("VOUCH  a  =   x=1 ") == :vouch("a", "x=1")

test "a malformed VOUCH is refused" {
  for rest in ["", " budget=x", " a =x", " a = n = 12", " a b = x", " = x", " a x", " a FREE = x"] {
    expect parse_referee_request("VOUCH{rest}") fails :bad_syntax
  }

  for name in ["budget!", "Budget", "a|b", "n".repeat(33)[..]] {
    expect parse_referee_request("VOUCH {name} = x") fails :bad_name
  }

  for value in ["", "a\tb", "v".repeat(2_001)[..]] {
    expect parse_referee_request("VOUCH a = {value}") fails :bad_text
  }
}

test "a VOUCH reads its = and its value just as an offer with conditions does" (
  value: Wishes,
  bytes: [u8],
) {
  rest = concat([each(" = ", "=", " =", "= "), spell(value), each("", " = ", " ="), bytes])
  offer = parse_caller_request(concat(["OFFER a FOR b", rest])) catch refusal {
    expect parse_referee_request(concat(["VOUCH a", rest])) fails e and e == refusal
    return
  }

  expect parse_referee_request(concat(["VOUCH a", rest])) is :vouch(name, vouched)
    and offer == :offer(name, wants("b"), vouched)
}

expect parse_referee_request("RETRACT  budget \t") == :retract("budget")

test "a malformed RETRACT is refused" {
  for rest in ["", " ", " a b", " a\tb", " a! b", " budget = $100"] {
    expect parse_referee_request("RETRACT{rest}") fails :bad_syntax
  }

  for name in ["budget!", "Budget", "a|b", "n".repeat(33)[..]] {
    expect parse_referee_request("RETRACT {name}") fails :bad_name
  }
}

test "the largest offer fits in a line, and no larger one is accepted" {
  name = "n".repeat(32) + each("", "!")
  condition = List.filled(4, name).join("|")
  terms = List.filled(16, condition).join(" ")
  value = "v".repeat(2_000)
  largest = "OFFER {name} FOR {terms} = {value}"
  expect largest.size <= max_line_size and parse_caller_request(largest) is :offer(_, _, _)

  expect parse_caller_request("OFFER n{name} FREE = x") fails :bad_name
  expect parse_caller_request("OFFER a FOR {condition}|b = x") fails :too_many_terms
  expect parse_caller_request("OFFER a FOR {terms} b = x") fails :too_many_terms
  expect parse_caller_request("OFFER a FREE = {value}v") fails :bad_text
}

test "a ! can only end a fact's name" {
  expect parse_caller_request("OFFER a! FOR b!|c d! = x") == :offer("a!", wants("b!|c d!"), "x")
  expect parse_caller_request("WITHDRAW a!") == :withdraw("a!")
  for name in ["!", "b!!", "!b", "a!b"] {
    for line in ["OFFER {name} FREE = x", "OFFER a FOR {name} = x", "WITHDRAW {name}"] {
      expect parse_caller_request(line) fails :bad_name
    }
  }

  for line in ["OPEN d!", "CLOSE d!"] { expect parse_office_request(line) fails :bad_name }
  for line in ["OFFER a FOR b != 0", "OFFER a FOR b!= 0"] {
    expect parse_caller_request(line) fails :bad_syntax
  }
}

test "an offer reads back as it's shown" (sample: Sample) {
  (name, terms) = (sample.label().name, sample.terms())
  expect parse_caller_request("OFFER {name} {offers.terms_text(terms)} = x")
    == :offer(name, terms, "x")
}

test "no arguments cause a panic" (arguments: [u8]) {
  for command in ["SAY ", "OFFER ", "OFFER a FOR ", "OFFER a FREE =", "WITHDRAW "] {
    _ = parse_caller_request(concat([command, arguments])) catch _ {}
  }

  for command in ["VOUCH ", "RETRACT "] {
    _ = parse_referee_request(concat([command, arguments])) catch _ {}
  }
}

test "a value or a message loses its outer spaces, and can't hold what would mislead a reader" {
  expect parse_caller_request("SAY   a  b ") == :say("a  b")
  expect parse_caller_request("OFFER a FREE =   a  b ") == :offer("a", wants(""), "a  b")

  mark = each("\t", "\r", "\u{0}", "\u{1b}", "\u{7f}", "\u{85}", "\u{2028}", "\u{202e}", "\u{2066}")
  expect parse_caller_request("{each("SAY", "OFFER a FREE =")} a{mark}b") fails :bad_text
}

// The server doesn't start with a token that's empty, or has spaces around it.
test "the office's token is read just as it was sent" (first: Text, rest: List<Text>) {
  phrase = ([first] + rest).join(" ")
  token = phrase.trim()
  if token.is_empty() { return }
  expect parse_greeting("OFFICE {token}") == :office(token)
}

test "a malformed sign-in is refused" {
  line = each(
    "OFFICE",
    "ACCEPT a b",
    "JOIN",
    "JOIN key 3",
    "JOIN key AFTER -1",
    "JOIN key alone",
    "JOIN key AFTER ALONE",
    "JOIN key ALONE ALONE",
    "REFEREE",
    "REFEREE a b",
    "JOIN key AFTER 99999999999999999999",
  )
  expect parse_greeting(line) fails :bad_syntax
}

test "GOT and AFTER read a number alike, unless it's too large for a Size" {
  largest = Size.largest()
  for number in [0, 7, largest] {
    expect parse_caller_request("GOT 0{number}") == :got(number)
    expect parse_greeting("JOIN key AFTER 0{number}") == :join("key", number, false)
  }

  expect parse_caller_request("GOT {largest + 1}") == :got(largest)
  expect parse_greeting("JOIN key AFTER {largest + 1}") fails :bad_syntax
}
