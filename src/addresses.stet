// Which email addresses can be invited, and which spellings of one are the same. There are two
// answers to that, and each has a key. Both ignore capitals, and differ only here:
//
//   Are these the same?                        invitation_key   account_key
//   jo@müller.de and jo@xn--mller-kva.de       yes              yes
//   zoë@müller.de and zoë@xn--mller-kva.de     no               yes
//   josé@example.com, with é encoded two ways  no               yes
//
// Invitations are saved under the first, so it can't change. The second is never saved.
import calls
import error
import smtp
import unicode
import server/account as server_account
import server/members { Members }

// This is the test that an account's address has to pass.
pub fn check_valid(address: Str, field: Str) {
  if not server_account.is_email(address) {
    fail calls.invalid("This must be an email address, such as ann@example.com.", field: field)
  }
}

// ## The same address, for an invitation

// This converts the domain as sending mail does, which is only if the rest is all ASCII.
pub fn invitation_key(address: Str) -> Text {
  parsed = smtp.Address.parse_international(address) else return without_case(address)
  without_case(parsed.with_ascii_domain().as_str())
}

pub fn invitation_key_of_user(accounts: Members, user_id: Str) -> Text {
  invitation_key(accounts.get(user_id)?.name else "")
}

fn without_case(address: Str) -> Text {
  (local_part, some(domain)) = address.cut('@') else return fold(address)
  "{fold(local_part)}@{fold(domain, is_domain: true)}"
}

fn fold(part: Str, is_domain: Bool = false) -> Text {
  var folded = ""
  for letter in part.chars {
    plain = unicode.fold_char(letter)

    // Unicode folds ſ to s, but ſam@example.com mustn't get what was meant for sam@example.com.
    only_looks_ascii = letter > '\u{7f}' and plain <= '\u{7f}'

    // It also folds ς to σ, but in a domain those are two letters.
    folded.push_char(if only_looks_ascii or (is_domain and letter == 'ς') { letter } else { plain })
  }

  folded
}

// ## The same address, for an account
// The library takes jo@müller.de and jo@xn--mller-kva.de for two names, and either may be saved.

// This is the invitation's key, once each of the two differences has been taken out.
fn account_key(address: Str) -> Text {
  with_accents_composed = unicode.nfc(address)
  invitation_key(with_ascii_domain(with_accents_composed))
}

// This converts the domain whatever comes before the @.
fn with_ascii_domain(address: Str) -> Text {
  (local_part, some(domain)) = address.cut('@') else return Text(address)
  "{local_part}@{fold(ascii_spelling_of(domain) else Text(domain), is_domain: true)}"
}

// smtp converts a domain only within an address, and only if what's before the @ is ASCII. This is
// as short as can be, so that it takes no domain past the limit on an address's length.
const stand_in_local_part = "x"

// Gives xn--mller-kva.de for müller.de, and none for a domain that can't be mailed.
fn ascii_spelling_of(domain: Str) -> Text? {
  stand_in = try smtp.Address.parse_international("{stand_in_local_part}@{domain}")
  converted = stand_in.with_ascii_domain()
  (_, spelling) = converted.as_str().cut('@')
  Text(try spelling)
}

// The ASCII spelling of a name such as müller begins with this.
const converted_name_prefix = "xn--"

fn may_have_two_spellings(key: Str) -> Bool { key.contains(converted_name_prefix) }

fn has_account(accounts: Members, address: Str) -> Bool {
  accounts.by_name(address) is some(found) and account_key(found.name) == account_key(address)
}

// Gives the address that was typed, unless only its ASCII spelling has an account. This goes one
// way only, so jo@xn--mller-kva.de doesn't sign in to jo@müller.de, though they have one key.
pub fn as_saved(accounts: Members, typed: Str) -> Text {
  (address, in_ascii) = (typed.trim(), with_ascii_domain(typed.trim()))
  if has_account(accounts, in_ascii) and not has_account(accounts, address) {
    in_ascii
  } else {
    Text(address)
  }
}

// This is for the change that adds an account. The library has refused the same spelling already,
// so most addresses don't need this search of every account.
pub fn check_only_account(accounts: Members, id: Str, address: Str) {
  key = account_key(address)
  if not may_have_two_spellings(key) { return }
  other =
    accounts.list().items.first_where(it => it.id != id and account_key(it.name) == key) else return
  sentence: Literal = `That email address already has an account, as {address}.`
  fail error.with_sentence(error.bad_request(code: "taken"), sentence, [("address", other.name)])
}
