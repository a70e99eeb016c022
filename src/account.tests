// Scenes get their users from `joined` and `join_by_form`.
import test_tabs { BrowserTab, css, open_tab }
import server/scenarios { TestClient, anonymous, as_user }
import ../share/basics { Note, NoteText }
import ../share/hearsay
import ./main { play }

with scenarios

pub fn joined(name: Str) -> TestClient {
  as_user(name).with_login(anonymous().post_call(Server.account.join(name, "a-password")))
}

pub fn join_by_form(tab: BrowserTab, name: Str) {
  tab.click("I'm new here")
  tab.type("Name", name)
  tab.type("Password", "a-password")
  tab.click("Create my account")
}

fn sign_in_by_form(tab: BrowserTab, name: Str, password: Str) {
  tab.type("Name", name)
  tab.type("Password", password)
  tab.click("Sign in")
}

test "signing in takes the right password, which its owner can change" with test_tabs {
  play(() => {
    (_, tab) = (joined("Ann"), open_tab("/"))
    sign_in_by_form(tab, "Ann", "a-wrong-one")
    expect tab.is_visible("Those details don't match an account.")
    sign_in_by_form(tab, "ann ", "a-password")
    tab.click("Your account")
    tab.type("Current password", "a-password")
    tab.type("New password", "another-password")
    tab.click("Change password")
    expect tab.is_visible("Your password has been changed.")

    tab.click("Sign out")
    sign_in_by_form(tab, "Ann", "another-password")
    expect tab.is_visible("Your clusters")
  })
}

test "a name has to be one word that nobody else has, in any case" with test_tabs {
  (name, refusal) = each(
    ("ZOË", "Someone already has that name."),
    ("raft", "The game uses that name itself."),
    ("Bartholomewss", "Use 2 to 12 letters or digits"),
    ("Ann Lee", "Use 2 to 12 letters or digits"),
    ("87", "Use 2 to 12 letters or digits"),
  )
  play(() => {
    (_, tab) = (joined("Zoë"), open_tab("/"))
    join_by_form(tab, name)
    expect tab.has_text(css("form"), refusal)
  })
}

test "words that notes use are reserved, but not every word that's also a name" {
  play(() => {
    for name in ["Me", "MINE", "round", "Has", "Quorum"] {
      expect anonymous()
          .send(Server.account.join(PlayerName.of(name) else never, "a-password")) fails e
        and e.message == "The game uses that name itself."
    }

    for name in ["Will", "Bartholomews"] {
      expect joined(name).send(Server.account.my_name()) == name
    }
  })
}

// These are alike in case, in accents, or in how they're encoded.
const spellings: List<List<Text>> = [
  ["Zoë", "ZOË", "Zoe\u{308}", "Zoe"],
  ["Νικος", "ΝΙΚΟΣ", "νικοσ"],
  ["Voß", "VOẞ", "Voss"],
  ["İpek", "I\u{307}pek", "i\u{307}pek", "ipek"],
  ["민수", "\u{1106}\u{1175}\u{11ab}\u{1109}\u{116e}"],
  ["Gossip", "GOSSIP", "Goſſip", "Goßip"],
]

test "a note means a player by just the spellings that nobody else can join with" {
  alike = each(spellings)
  play(() => {
    var players = copy names.bot_names
    for spelling in alike {
      note = Note { round: 1, from: 0, to: 1, text: NoteText.of("{spelling} 87") else never }
      means_someone = hearsay.rumors_in(note, players, :election)[0].seat != note.from
      joining = Server.account.join(PlayerName.of(spelling) else never, "a-password")
      expect anonymous().post_call(joining).status() == if means_someone { 400 } else { 200 }
      if not means_someone { players.push(spelling) }
    }
  })
}
