// Parses request lines. Which commands there are depends on how the connection has signed in.
import ./offers { Condition, Terms }
import ./refusal { Refusal }
import ./words { Content, FactName, Name, Side }

// This has room for the largest offer.
pub const max_line_size = 8_192

// What a connection may send before it has signed in.
pub type Greeting =
  | office(token: Text)
  | accept(invitation: Text)
  | join(key: Text, seen: Size, alone: Bool)
  | referee(pass: Text)

pub type OfficeRequest = open(Name) | close(name: Name, anyway: Bool) | appoint(Name, Side)

pub type CallerRequest =
  | say(Content)
  | offer(FactName, Terms, Content)
  | withdraw(FactName)
  | why
  | got(Size)

pub type RefereeRequest = vouch(Name, Content) | retract(Name)

// Such a line is no request, and is ignored once a connection has signed in.
pub fn is_blank(line: [u8]) -> Bool { line.all(byte => byte is ' ' | '\t') }

pub fn parse_greeting(line: [u8]) -> Greeting fails Refusal {
  text = text_of(line)
  match text.words().list() {
    ["OFFICE", _, ..] => :office(text.trim().trim_prefix("OFFICE").trim())  // It may have spaces.
    ["ACCEPT", invitation] => :accept(invitation)
    ["JOIN", key] => :join(key, 0, false)
    ["JOIN", key, "ALONE"] => :join(key, 0, true)
    ["JOIN", key, "AFTER", seen] => :join(key, parse_count(seen), false)
    ["JOIN", key, "AFTER", seen, "ALONE"] => :join(key, parse_count(seen), true)
    ["REFEREE", pass] => :referee(pass)
    ["OFFICE" | "ACCEPT" | "JOIN" | "REFEREE", ..] => fail Refusal.bad_syntax
    else => fail Refusal.unknown
  }
}

pub fn parse_office_request(line: [u8]) -> OfficeRequest fails Refusal {
  match text_of(line).words().list() {
    ["OPEN", name] => :open(parse_name(name))
    ["CLOSE", name] => :close(parse_name(name), false)
    ["CLOSE", name, "ANYWAY"] => :close(parse_name(name), true)
    ["APPOINT", name, word] => {
      side = Side.from_name(word) else fail Refusal.bad_syntax
      :appoint(parse_name(name), side)
    }
    ["OPEN" | "CLOSE" | "APPOINT", ..] => fail Refusal.bad_syntax
    else => fail Refusal.unknown
  }
}

pub fn parse_caller_request(line: [u8]) -> CallerRequest fails Refusal {
  (command, rest) = line.cut(' ')
  arguments = (rest else []).utf8() else fail Refusal.bad_text
  match text_of(command) {
    "SAY" => :say(parse_content(arguments))
    "OFFER" => parse_offer(arguments)
    "WITHDRAW" => :withdraw(parse_fact_name(arguments.trim()))
    "WHY" => if arguments.is_blank() { :why } else { fail Refusal.bad_syntax }
    "GOT" => :got(arguments.trim().parse_size_clamped() else fail Refusal.bad_syntax)
    else => fail Refusal.unknown
  }
}

pub fn parse_referee_request(line: [u8]) -> RefereeRequest fails Refusal {
  (command, rest) = line.cut(' ')
  arguments = (rest else []).utf8()
  match text_of(command) {
    "VOUCH" => parse_vouch(arguments else fail Refusal.bad_text)
    "RETRACT" => parse_retract(arguments else fail Refusal.bad_text)
    else => fail Refusal.unknown
  }
}

fn parse_retract(arguments: Str) -> RefereeRequest fails Refusal {
  [name] = arguments.words().list() else fail Refusal.bad_syntax
  :retract(parse_name(name))
}

fn parse_vouch(arguments: Str) -> RefereeRequest fails Refusal {
  (head, rest) = arguments.cut('=')
  value = rest else fail Refusal.bad_syntax
  match head.words().list() {
    [name] if is_spaced(head, value) and not value.contains(" = ") =>
      :vouch(parse_name(name), parse_content(value))
    else => fail Refusal.bad_syntax
  }
}

// Giving a fact away takes the word FREE, so that forgetting the conditions doesn't do it.
fn parse_offer(arguments: Str) -> CallerRequest fails Refusal {
  (head, rest) = arguments.cut('=')
  value = rest else fail Refusal.bad_syntax

  // It has to be plain which `=` starts the value. In `FOR budget = 100 name = x` the first
  // doesn't, and in `FOR terms yield p=0.01` none does.
  words = head.words().list()
  terms = match words {
    [_, "FREE"] if is_spaced(head, value) or not value.has('=') => Terms([])
    [_, "FOR", _, ..] if is_spaced(head, value) and not value.contains(" = ") =>
      Terms.of(words[2..].map(word => parse_condition(word))) else fail Refusal.too_many_terms
    else => fail Refusal.bad_syntax
  }

  :offer(parse_fact_name(words[0]), terms, parse_content(value))
}

// Whether the `=` between these has a space on each side.
fn is_spaced(head: Str, value: Str) -> Bool { head.ends_with(" ") and value.starts_with(" ") }

fn parse_condition(word: Str) -> Condition fails Refusal {
  Condition.of(word.split('|').map(name => parse_fact_name(name))) else fail Refusal.too_many_terms
}

fn text_of(line: [u8]) -> Str fails Refusal { line.utf8() else fail Refusal.unknown }

fn parse_name(word: Str) -> Name fails Refusal { Name.of(word) else fail Refusal.bad_name }

fn parse_fact_name(word: Str) -> FactName fails Refusal {
  FactName.of(word) else fail Refusal.bad_name
}

fn parse_count(word: Str) -> Size fails Refusal {
  digits = word.parse_digits(10) else fail Refusal.bad_syntax
  Size.of(digits) else fail Refusal.bad_syntax
}

fn parse_content(text: Str) -> Content fails Refusal {
  Content.of(text.trim()) else fail Refusal.bad_text
}
