// Which email addresses can be invited, and which spellings are the same one.
import calls
import smtp
import unicode
import server/account as server_account
import server/members { Members }

// This is the test that an account's address has to pass.
pub fn check_valid(address: Str, field: Str) {
  if not server_account.is_email(address) {
    fail calls.invalid("This must be an email address, such as ann@example.com.", field: field)
  }
}

// An invitation is saved under this. It ignores case, as signing in does, and whether a browser has
// turned müller.de into xn--mller-kva.de, since mail for both goes to the same place.
pub fn key_of(address: Str) -> Text {
  parsed = smtp.Address.parse_international(address)
  spelled = parsed.map(it => Text(it.with_ascii_domain().as_str())) else Text(address)
  var key = ""
  for letter in spelled.chars { key.push_char(without_case(letter)) }
  key
}

// Unicode folds ſ to s, but ſam@example.com mustn't get what was meant for sam@example.com.
fn without_case(letter: Char) -> Char {
  folded = unicode.fold_char(letter)
  if letter > '\u{7f}' and folded <= '\u{7f}' { letter } else { folded }
}

pub fn key_of_user(accounts: Members, user_id: Str) -> Text {
  key_of(accounts.get(user_id)?.name else "")
}
