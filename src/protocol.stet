// Parses request lines. Which commands there are depends on how the connection has signed in.
import ./refusal { Refusal }
import ./words { Content, Name }

pub const max_line_size = 8_192

// What a connection may send before it has signed in.
pub type Greeting = office(token: Text) | accept(invitation: Text) | join(key: Text, seen: Size)

pub type OfficeRequest = open(Name)

pub type CallerRequest = say(Content)

pub fn parse_greeting(line: [u8]) -> Greeting fails Refusal {
  match text_of(line).words().list() {
    ["OFFICE", token] => :office(token)
    ["ACCEPT", invitation] => :accept(invitation)
    ["JOIN", key] => :join(key, 0)
    ["JOIN", key, "AFTER", seen] => :join(key, parse_count(seen) else fail Refusal.bad_syntax)
    ["OFFICE" | "ACCEPT" | "JOIN", ..] => fail Refusal.bad_syntax
    else => fail Refusal.unknown
  }
}

pub fn parse_office_request(line: [u8]) -> OfficeRequest fails Refusal {
  match text_of(line).words().list() {
    ["OPEN", name] => :open(parse_name(name))
    ["OPEN", ..] => fail Refusal.bad_syntax
    else => fail Refusal.unknown
  }
}

pub fn parse_caller_request(line: [u8]) -> CallerRequest fails Refusal {
  (command, rest) = line.cut(' ')
  arguments = (rest else []).utf8() else fail Refusal.bad_text
  match text_of(command) {
    "SAY" => :say(parse_content(arguments))
    else => fail Refusal.unknown
  }
}

fn text_of(line: [u8]) -> Str fails Refusal { line.utf8() else fail Refusal.unknown }

fn parse_name(word: Str) -> Name fails Refusal { Name.of(word) else fail Refusal.bad_name }

fn parse_count(word: Str) -> Size? { Size.of(try word.parse_digits(10)) }

fn parse_content(text: Str) -> Content fails Refusal {
  Content.of(text.trim()) else fail Refusal.bad_text
}
