// Which email addresses can be invited, which spellings are the same one, and whose account that
// is.
import calls
import error
import smtp
import unicode
import server/account as server_account
import server/members { Members }

// This is the test that an account's address has to pass.
pub fn check_valid(address: Str, field: Str) {
  if not server_account.is_email(address) {
    fail calls.invalid("This must be an email address, such as ann@example.com.", field: field)
  }
}

// An invitation is saved under this. It ignores case, as signing in does, and whether a browser has
// turned müller.de into xn--mller-kva.de, since mail for both goes to the same place.
pub fn key_of(address: Str) -> Text {
  parsed = smtp.Address.parse_international(address)
  spelled = parsed.map(it => Text(it.with_ascii_domain().as_str())) else Text(address)
  var key = ""
  for letter in spelled.chars {
    // Unicode folds ς to σ, but in a domain those are two letters.
    key.push_char(if letter == 'ς' and key.has('@') { letter } else { without_case(letter) })
  }

  key
}

// Unicode folds ſ to s, but ſam@example.com mustn't get what was meant for sam@example.com.
fn without_case(letter: Char) -> Char {
  folded = unicode.fold_char(letter)
  if letter > '\u{7f}' and folded <= '\u{7f}' { letter } else { folded }
}

pub fn key_of_user(accounts: Members, user_id: Str) -> Text {
  key_of(accounts.get(user_id)?.name else "")
}

// ## Accounts
// The library takes jo@müller.de and jo@xn--mller-kva.de for two names, and either may be saved.

// Unlike `key_of`, this converts the domain whatever comes before it.
fn with_ascii_domain(address: Str) -> Text {
  (local_part, some(domain)) = address.cut('@') else return Text(address)
  "{local_part}{key_of("x@{domain}")[1..]}"
}

fn mailbox_of(address: Str) -> Text { key_of(with_ascii_domain(unicode.nfc(address))) }

fn has_account(accounts: Members, address: Str) -> Bool {
  accounts.by_name(address) is some(found) and mailbox_of(found.name) == mailbox_of(address)
}

// Gives the address that was typed, unless only its ASCII spelling has an account.
pub fn as_saved(accounts: Members, typed: Str) -> Text {
  (address, in_ascii) = (typed.trim(), with_ascii_domain(typed.trim()))
  if has_account(accounts, in_ascii) and not has_account(accounts, address) {
    in_ascii
  } else {
    Text(address)
  }
}

// This is for the change that adds an account. It reads them all, but only for a domain that has
// two spellings.
pub fn check_only_account(accounts: Members, id: Str, address: Str) {
  mailbox = mailbox_of(address)
  if not mailbox.contains("xn--") { return }
  other = accounts.list().items.first_where(it => it.id != id and mailbox_of(it.name) == mailbox)
    else return
  sentence: Literal = `That email address already has an account, as {address}.`
  fail error.with_sentence(error.bad_request(code: "taken"), sentence, [("address", other.name)])
}
