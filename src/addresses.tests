// Which spellings of an address reach an account or an invitation, and each form that takes one.
import email { Email }
import tasks
import test_tabs { BrowserTab, css, open_tab }
import server/scenarios { anonymous, checkpoint }
import ./account { join_by_form, joined_at, latest_code, mailed_code, sign_in_at, signed_in }
import ./crew { Crew, refusal }
import ./main { play }
import ./people
import ./reset
import ./team

with scenarios, test_tabs

test "an address with an accent or a slash is invited, and accepts" {
  play(() => {
    crew = Crew()
    ann = crew.open(crew.ann, "team")
    for address in ["a/b@example.com", "josé@example.com"] {
      person = joined_at(address, "Di")
      ann.type("Their email", address)
      ann.click("Invite")
      expect ann.texts(css(".field-error")) == []
      person.open_tab("/").click("Join Museum site")
      expect crew.ann.send(Server.team.list(crew.id)).members.any(it => it.address == address)
    }

    ann.type("Their email", "not an address")
    ann.click("Invite")
    expect ann.count(css(".field-error")) == 1
    expect crew.ann.send(Server.team.list(crew.id)).invited.is_empty()
  })
}

// ## The two keys

fn keys_shared_by(one: Str, other: Str) -> Text {
  match (invitation_key(one) == invitation_key(other), account_key(one) == account_key(other)) {
    (true, true) => "both"
    (true, false) => "the invitation's"
    (false, true) => "the account's"
    (false, false) => "neither"
  }
}

test keys_shared_by {
  "Zoë@Example.com", "ZOË@example.COM"          => "both"
  "jo@müller.de", "jo@xn--mller-kva.de"         => "both"
  "zoë@müller.de", "zoë@xn--mller-kva.de"       => "the account's"
  "josé@example.com", "jose\u{301}@example.com" => "the account's"
  "jo@müller。de", "jo@müller.de"               => "neither"
  "ſam@example.com", "sam@example.com"          => "neither"
}

// Invitations are saved under these.
test invitation_key {
  "Jo@Müller.de"  => "jo@xn--mller-kva.de"
  "Zoë@Müller.de" => "zoë@müller.de"
  "Οδός@Οδός.gr"  => "οδόσ@οδός.gr"
}

// ## Any address

const pieces: List<Text> =
  "a Z 7 é É ß ς Σ ſ İ ı \u{212a} e\u{301} 李 😀 / + ' & # = \{ _ - a.b".words()
    .list()
    .map(it => Text(it))

// Accounts that joined in Chromium used to be saved with the domain `in_ascii`. `neighbor` is
// another domain, which some program or other takes for the same one.
table Domain | text: Str          | in_ascii: Str      | neighbor: Str {
  plain      | "Sam.DE"           | "sam.de"           | "ſam.de"
  umlaut     | "Müller.de"        | "xn--mller-kva.de" | "muller.de"
  encoded    | "xn--mller-kva.de" | "xn--mller-kva.de" | "muller.de"
  sharp_s    | "straße.de"        | "xn--strae-oqa.de" | "strasse.de"
  sigma      | "οδός.gr"          | "xn--pxavk3b.gr"   | "οδόσ.gr"
}

type Piece = Int where 0 <= it < pieces.size
type Mailbox = List<Piece> where it.size <= 3
type Spelling = as_joined | in_lower_case | by_a_browser

fn invite(crew: Crew, address: Str) -> Text {
  refusal(crew.ann, Server.team.invite(crew.id, address))
}

test "any address that has an account can be invited, can accept, and then gets no spare invitation" (
  mailbox: Mailbox,
  domain: Domain,
  spelling: Spelling,
) {
  set_time_limit(5m)
  play(() => {
    local_part = "di{mailbox.map(it => pieces[it]).join("")}"
    address = "{local_part}@{domain.text}"
    typed = match spelling {
      :in_lower_case => address.lower_ascii().replace("É", "é").replace("Σ", "σ")
      :by_a_browser if local_part.size == local_part.char_count() =>
        "{local_part}@{domain.in_ascii}"
      else => copy address
    }

    (crew, person) = (Crew(), joined_at(address, "Di"))
    expect invite(crew, typed) == ""
    expect person.send(Server.team.my_invitations()).size == 1
    person.send(Server.team.accept(crew.id))
    for spelled in [address, typed] {
      expect invite(crew, spelled) == "They're already on the team."
    }
  })
}

test "an invitation isn't for an address that only looks like it" {
  play(() => {
    (crew, mal) = (
      Crew(),
      joined_at(each("ſam.k@example.com", "sam.\u{212a}@example.com", "sám.k@example.com"), "Sam"),
    )
    expect invite(crew, "sam.k@example.com") == ""
    expect mal.send(Server.team.my_invitations()).is_empty()
    expect refusal(mal, Server.team.accept(crew.id)) == "That invitation is no longer open."
  })
}

// Saved invitations have the keys that std's Email gave them.
test "a plain address has the key that it always had" (mailbox: Mailbox, domain: Domain) {
  address = "Di{mailbox.map(it => pieces[it]).join("")}@{domain.text}"
  if Email.read(address) is some(plain) {
    check_valid(address, "to")
    expect invitation_key(address) == "{plain}"
  }
}

test "whoever has an account can sign in on the page, where their invitation is" {
  play(() => {
    address = each("a/b@example.com", "josé@example.com")
    (_, tab) = (joined_at(address, "Di"), open_tab("/"))
    sign_in_at(tab, address, "a-password")
    expect tab.is_visible("Your projects")
  })
}

test "the other forms take an address with an accent, and still refuse what isn't one" {
  play(() => {
    (tab, office) = (open_tab("/"), signed_in("admin").open_tab("/people"))
    office.type("Their name", "Zoë")
    office.type("Their email", "zoë@example.com")
    office.click("Invite")
    expect office.is_visible("Delete zoë@example.com")

    tab.click("Forgot your password?")
    tab.type("Email", "not an address")
    tab.click("Send a link")
    expect tab.is_visible("This must be an email address, such as ann@example.com.")
    tab.type("Email", "zoë@example.com")
    tab.click("Send a link")
    expect tab.screen().contains("a link is on its way")

    tab.visit("/")
    tab.click("Create an account")
    tab.type("Email", "josé@example.com")
    tab.type("Name", "José")
    tab.type("Password", "a-password")
    since = checkpoint()
    tab.click("Join")
    tab.click("Join")
    expect tab.is_visible("Enter the code.")
    tab.type("Code", mailed_code("josé", since))
    tab.click("Join")
    expect tab.is_visible("Your projects")
  })
}

// ## A domain that isn't ASCII
// test/old_addresses.py has a store in which both spellings of an address have an account.

test "an invitation to di@straße.de doesn't go to di@strasse.de" {
  play(() => {
    (crew, other) = (Crew(), joined_at("di@strasse.de", "Mal"))
    ann = crew.open(crew.ann, "team")
    ann.type("Their email", "di@straße.de")
    ann.click("Invite")
    expect other.send(Server.team.my_invitations()).is_empty()
    expect refusal(other, Server.team.accept(crew.id)) == "That invitation is no longer open."

    di = joined_at("di@straße.de", "Di").open_tab("/")
    di.click("Join Museum site")
    expect di.texts(css(".project-card h3")) == ["Museum site"]
  })
}

fn ask_for_link(tab: BrowserTab, address: Str) {
  tab.click("Forgot your password?")
  tab.type("Email", address)
  tab.click("Send a link")
}

fn saved_addresses() -> List<Text> {
  signed_in("admin").send(Server.people.list())[1..].map(it => copy it.email)
}

test "jo@müller.de signs in, is mailed a link and can't join again, in whichever spelling it's saved" {
  play(() => {
    saved = each("jo@müller.de", "jo@xn--mller-kva.de")
    (_, tab) = (joined_at(saved, "Jo"), open_tab("/"))
    sign_in_at(tab, "jo@müller.de", "a-password")
    expect tab.texts(css(".me .wide-only")) == ["Jo"]

    tab.click("Sign out")
    since = checkpoint()
    ask_for_link(tab, "jo@müller.de")
    anonymous().send(Server.reset.set_password(latest_code("MAIL jo@", since), "another-password"))

    tab.visit("/")
    join_by_form(tab, "jo@müller.de", "Another")
    expect saved_addresses() == [saved] and not tab.is_visible("Your projects")
  })
}

fn signing_in_at(address: Str) -> Text {
  refusal(anonymous(), Server.account.sign_in(address, "a-password"))
}

fn joining_at(address: Str) -> Text {
  since = checkpoint()
  anonymous().send(Server.account.join("Another", address, "a-password", none))
  code = latest_code("MAIL ", since)
  refusal(anonymous(), Server.account.join("Another", address, "a-password", code))
}

test "jo@xn--mller-kva.de invites jo@müller.de and can't join beside it, but doesn't sign in to it" {
  play(() => {
    (crew, jo, in_ascii) = (Crew(), joined_at("jo@müller.de", "Jo"), "jo@xn--mller-kva.de")
    expect invite(crew, in_ascii) == ""
    expect jo.open_tab("/").is_visible("Join Museum site")
    expect signing_in_at(in_ascii) == "Those details don't match an account."
    expect joining_at(in_ascii) == "That email address already has an account, as jo@müller.de."
  })
}

test "two spellings that reach one account don't reach one invitation, if an accent is before the @" {
  play(() => {
    (saved, typed) = each(
      ("josé@example.com", "jose\u{301}@example.com"),
      ("zoë@xn--mller-kva.de", "zoë@müller.de"),
    )

    (crew, person) = (Crew(), joined_at(saved, "Di"))
    expect signing_in_at(typed) == ""
    expect joining_at(typed).starts_with("That email address already has an account")
    expect invite(crew, typed) == ""
    expect person.send(Server.team.my_invitations()).is_empty()
  })
}

test "staff renew an invitation that's saved in the other spelling, and its owner can be mailed a link" {
  play(() => {
    admin = signed_in("admin")
    admin.send(Server.people.invite("Al", "al@xn--mller-kva.de", :member))
    scenarios.wait(11m)
    since = checkpoint()
    if each(true, false) {
      admin.send(Server.people.invite("Al", "al@müller.de", :member))
    } else {
      anonymous().send(Server.reset.send_link("al@müller.de"))
    }

    anonymous().send(Server.reset.set_password(latest_code("MAIL al@", since), "a-password"))
    expect saved_addresses() == ["al@xn--mller-kva.de"]
  })
}

test "a mailbox gets one account, even if both of its spellings join at once" {
  play(() => {
    local_part = each("jo", "josé")
    joins = ["müller.de", "xn--mller-kva.de"].map(domain => {
      (address, since) = ("{local_part}@{domain}", checkpoint())
      anonymous().send(Server.account.join("Jo", address, "a-password", none))
      Server.account.join("Jo", address, "a-password", latest_code("MAIL ", since))
    })

    simulate(only: [], () => {
      refusals = tasks.map_index(2, i => refusal(anonymous(), joins[i]))
      expect refusals.count(it => it.contains("already has an account")) == 1
    })

    expect saved_addresses().size == 1
    anonymous().send(Server.account.sign_in("{local_part}@müller.de", "a-password"))
  })
}

// Each form that has a field for an address.
type AddressForm = sign_in | forgot_password | join | invite_to_team | invite_by_staff

test "whatever is typed in a form reaches the one account that its mailbox has" (
  form: AddressForm,
  domain: Domain,
  is_saved_in_ascii: Bool,
  is_padded: Bool,
) {
  set_time_limit(5m)
  play(() => {
    address = "di@{domain.text}"
    saved = if is_saved_in_ascii { "di@{domain.in_ascii}" } else { copy address }
    typed = if is_padded { " {address} " } else { copy address }
    (di, tab) = (joined_at(saved, "Di"), open_tab("/"))
    match form {
      :sign_in => {
        sign_in_at(tab, typed, "a-password")
        expect tab.texts(css(".me .wide-only")) == ["Di"]
      }
      :forgot_password => {
        since = checkpoint()
        ask_for_link(tab, typed)
        recipient = if domain is :plain { copy saved } else { "di@{domain.in_ascii}" }
        code = latest_code("MAIL {recipient}", since)
        anonymous().send(Server.reset.set_password(code, "another-password"))
        expect di.send(Server.account.my_name()) fails e and e.kind is :signed_out
      }
      :join => {
        join_by_form(tab, typed, "Another")
        expect tab.screen().contains("already has an account")
      }
      :invite_to_team => {
        crew = Crew()
        ann = crew.open(crew.ann, "team")
        ann.type("Their email", typed)
        ann.click("Invite")
        expect ann.texts(css(".invited div")) == ["di@{domain.in_ascii} Not answered yet"]
        di.send(Server.team.accept(crew.id))
      }
      :invite_by_staff => {
        office = signed_in("admin").open_tab("/people")
        office.type("Their name", "Another")
        office.type("Their email", typed)
        office.click("Invite")
        expect office.count(css(".form-error, .field-error")) == 1
      }
    }

    expect saved_addresses().filter(it => it.starts_with("di@")) == [saved]
  })
}

test "no mailbox has the key of its neighbor at another domain" (mailbox: Mailbox, domain: Domain) {
  local_part = "di{mailbox.map(it => pieces[it]).join("")}"
  expect invitation_key("{local_part}@{domain.text}")
    != invitation_key("{local_part}@{domain.neighbor}")
}
