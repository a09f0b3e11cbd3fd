// Parses request lines. Which commands there are depends on how the connection has signed in.
import ./offers { Condition, Terms }
import ./refusal { Refusal }
import ./words { Content, FactName, Name, Side }

// This has room for the largest offer.
pub const max_line_size = 8_192

// What a connection may send before it has signed in.
pub type Greeting =
  | office(token: Text)
  | accept(invitation: Text)
  | join(key: Text, seen: Size, alone: Bool)
  | referee(pass: Text)

pub type OfficeRequest = open(Name) | close(name: Name, anyway: Bool) | appoint(Name, Side)

pub type CallerRequest =
  | say(Content)
  | offer(FactName, Terms, Content)
  | withdraw(FactName)
  | why
  | got(Size)

pub type RefereeRequest = vouch(Name, Content) | retract(Name)

// Such a line is no request, and is ignored once a connection has signed in.
pub fn is_blank(line: [u8]) -> Bool { line.all(byte => byte is ' ' | '\t') }

// ## Splitting a line

// Who sent a line. A stranger hasn't signed in yet.
type Sender = stranger | office | caller | referee

const whitespace = ascii_set(" \t\n\r\u{c}")

// Returns the command and its arguments. The senders differ in two ways, which are here and in the
// table below. Neither has a deep reason, but making them alike would change some replies.
fn split_line(sender: Sender, line: [u8]) -> (Str, Str) fails Refusal {
  (first, rest) = match sender {
    // Any whitespace ends their command, and may come before it.
    :stranger | :office => {
      trimmed = line.trim_start()
      end = trimmed.find_in(whitespace) else trimmed.size
      (trimmed[..end], trimmed[end..])
    }

    // Only a space ends theirs, and nothing may come before it.
    :caller | :referee => {
      (before, after) = line.cut(' ')
      (before, after else [])
    }
  }

  command = first.utf8() else ""  // No command has this name.
  (command, rest.utf8() else fail refusal_for_bad_bytes(sender, command))
}

// What a line gets if its arguments aren't UTF-8.
table refusal_for_bad_bytes(sender: Sender, command: Str) -> Refusal {
  :caller  | _                    => :bad_text
  :referee | "VOUCH" or "RETRACT" => :bad_text
  _        | _                    => :unknown
}

// ## Each sender's commands

pub fn parse_greeting(line: [u8]) -> Greeting fails Refusal {
  (command, arguments) = split_line(:stranger, line)
  match (command, arguments.words().list()) {
    ("OFFICE", [_, ..]) => :office(arguments.trim())  // A token may have spaces.
    ("ACCEPT", [invitation]) => :accept(invitation)
    ("JOIN", [key]) => :join(key, 0, false)
    ("JOIN", [key, "ALONE"]) => :join(key, 0, true)
    ("JOIN", [key, "AFTER", seen]) => :join(key, parse_after(seen), false)
    ("JOIN", [key, "AFTER", seen, "ALONE"]) => :join(key, parse_after(seen), true)
    ("REFEREE", [pass]) => :referee(pass)
    ("OFFICE" | "ACCEPT" | "JOIN" | "REFEREE", _) => fail Refusal.bad_syntax
    else => fail Refusal.unknown
  }
}

pub fn parse_office_request(line: [u8]) -> OfficeRequest fails Refusal {
  (command, arguments) = split_line(:office, line)
  match (command, arguments.words().list()) {
    ("OPEN", [name]) => :open(parse_name(name))
    ("CLOSE", [name]) => :close(parse_name(name), false)
    ("CLOSE", [name, "ANYWAY"]) => :close(parse_name(name), true)
    ("APPOINT", [name, word]) => {
      side = Side.from_name(word) else fail Refusal.bad_syntax
      :appoint(parse_name(name), side)
    }
    ("OPEN" | "CLOSE" | "APPOINT", _) => fail Refusal.bad_syntax
    else => fail Refusal.unknown
  }
}

pub fn parse_caller_request(line: [u8]) -> CallerRequest fails Refusal {
  (command, arguments) = split_line(:caller, line)
  match command {
    "SAY" => :say(parse_content(arguments))
    "OFFER" => parse_offer(arguments)
    "WITHDRAW" => :withdraw(parse_fact_name(arguments.trim()))
    "WHY" => if arguments.is_blank() { :why } else { fail Refusal.bad_syntax }
    "GOT" => :got(parse_got(arguments.trim()))
    else => fail Refusal.unknown
  }
}

pub fn parse_referee_request(line: [u8]) -> RefereeRequest fails Refusal {
  (command, arguments) = split_line(:referee, line)
  match command {
    "VOUCH" => parse_vouch(arguments)
    "RETRACT" => parse_retract(arguments)
    else => fail Refusal.unknown
  }
}

// ## Arguments

// The arguments of an OFFER or a VOUCH, on either side of their first `=`.
data Equation { head: Str, value: Str }

fn parse_equation(arguments: Str) -> Equation fails Refusal {
  (head, value) = arguments.cut('=')
  Equation { head, value: value else fail Refusal.bad_syntax }
}

fn Equation.is_spaced(self) -> Bool { @head.ends_with(" ") and @value.starts_with(" ") }

// Whether it's plain that this `=` starts the value. In `FOR budget = 100 name = x` the first
// doesn't, and in `FOR terms yield p=0.01` none does.
fn Equation.is_unambiguous(self) -> Bool { @is_spaced() and not @value.contains(" = ") }

// Giving a fact away takes the word FREE, so that forgetting the conditions doesn't do it.
fn parse_offer(arguments: Str) -> CallerRequest fails Refusal {
  equation = parse_equation(arguments)
  words = equation.head.words().list()
  terms = match words {
    [_, "FREE"] if equation.is_spaced() or not equation.value.has('=') => Terms([])
    [_, "FOR", _, ..] if equation.is_unambiguous() =>
      Terms.of(words[2..].map(word => parse_condition(word))) else fail Refusal.too_many_terms
    else => fail Refusal.bad_syntax
  }

  :offer(parse_fact_name(words[0]), terms, parse_content(equation.value))
}

fn parse_vouch(arguments: Str) -> RefereeRequest fails Refusal {
  equation = parse_equation(arguments)
  match equation.head.words().list() {
    [name] if equation.is_unambiguous() => :vouch(parse_name(name), parse_content(equation.value))
    else => fail Refusal.bad_syntax
  }
}

fn parse_retract(arguments: Str) -> RefereeRequest fails Refusal {
  [name] = arguments.words().list() else fail Refusal.bad_syntax
  :retract(parse_name(name))
}

fn parse_condition(word: Str) -> Condition fails Refusal {
  Condition.of(word.split('|').map(name => parse_fact_name(name))) else fail Refusal.too_many_terms
}

fn parse_name(word: Str) -> Name fails Refusal { Name.of(word) else fail Refusal.bad_name }

fn parse_fact_name(word: Str) -> FactName fails Refusal {
  FactName.of(word) else fail Refusal.bad_name
}

// Returns none if the digits are too many for a Size. Only then do GOT and AFTER differ.
fn parse_event_number(word: Str) -> Size? fails Refusal {
  if word.is_empty() or not word.bytes.all(byte => byte.is_digit()) { fail Refusal.bad_syntax }
  Size.of(try word.parse_digits(10))
}

// Such a number is past the last event, so it gets `ERR missing` like any other that is.
fn parse_got(word: Str) -> Size fails Refusal { parse_event_number(word) else Size.largest() }

// Such a number is malformed, so it's refused before the key is looked at.
fn parse_after(word: Str) -> Size fails Refusal {
  parse_event_number(word) else fail Refusal.bad_syntax
}

fn parse_content(text: Str) -> Content fails Refusal {
  Content.of(text.trim()) else fail Refusal.bad_text
}
