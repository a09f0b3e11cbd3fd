// Why a request was refused. The client gets "ERR" and a few fixed words, and never any of what it
// sent, which might be a hidden value.
pub table Refusal | ends_connection: Bool {
  unknown         | true  // There's no such command here, so the client may speak another protocol.
  denied          | true  // The token, invitation, key or pass is wrong, or no longer works.
  down            | true  // The change couldn't be confirmed, and may or may not have been saved.
  too_many_joins  | true  // The invitation, key or pass is in use on 16 connections already.
  bad_syntax      | false  // The command's arguments are malformed.
  bad_name        | false  // A name is too long, or has a character that names can't have.
  exists          | false  // That name is in use.
  missing         | false  // There's nothing with that name or number.
  revealed        | false  // The fact has been revealed, so it can't be withdrawn.
  too_many_facts  | false  // As many facts are on deposit, or vouched for, as one side may have.
  bad_text        | false  // A value or a message is empty, too long, or has a control character.
  too_many_posts  | false  // The caller has used up their allowance of messages and offers.
  too_many_terms  | false  // An offer has too many conditions, or a condition too many alternatives.
  unvouched       | false  // The caller's referee doesn't vouch for that value under that name.
  unread_inventor | false  // The inventor hasn't confirmed a fact that was revealed to them.
  unread_company  | false  // The company hasn't.
  unread_both     | false  // Each of them has such a fact.
}

pub fn Refusal.line(self) -> Text {
  match self {
    :unread_inventor => "ERR unread inventor\n"
    :unread_company => "ERR unread company\n"
    :unread_both => "ERR unread inventor company\n"
    else => "ERR {@name}\n"
  }
}
