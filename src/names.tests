// Scenes in which someone has an awkward name.
import test_tabs { BoundingBox, BrowserTab, css }
import server/scenarios { TestClient, wait }
import ../share/bedtime { Remark }
import ../share/name { reads_forward, visible }
import ../share/secrets { deal_next, sample }
import ./account { joined_as, signed_in }
import ./friends
import ./helpers/duel_steps { befriend, offer }
import ./helpers/screens { is_in_view }
import ./hosting
import ./main { play }
import ./moves

with scenarios, test_tabs

// Eve has the awkward name, and hosts her duels with Tod.
data Pair { eve: TestClient, tod: TestClient }

fn pair(name: Str, other_name: Str = "Tod") -> Pair {
  (eve, tod) = (joined_as(name, "eve"), joined_as(other_name, "tod"))
  befriend(eve, tod)
  Pair { eve, tod }
}

// Eve is the parent. Returns the duel's id.
fn Pair.start_duel(self) -> Text {
  [parent, toddler] = @eve.send(Server.hosting.candidates()) else never
  @eve.send(Server.hosting.start(parent.id, toddler.id)).id
}

fn Pair.countered_by_eve(self) -> Text {
  id = @start_duel()
  offer(@tod, id, [:cup])
  offer(@eve, id, [:dragon])
  id
}

fn Pair.given_up_by_eve(self) -> Text {
  id = @countered_by_eve()
  @eve.send(Server.moves.give_up(id))
  id
}

fn expect_to_read(tab: BrowserTab, selector: Str, words: Str) {
  [shown] = tab.texts(css(selector)) else panic("only one should match")
  expect visible(shown) == words and reads_forward(shown)
}

test "a name that ends in a right-to-left override leaves the heading and the warnings forward" {
  play(() => {
    players = pair("Eve\u{202e}")
    id = players.countered_by_eve()
    wait(25h)
    warning =
      "Eve can claim the win from Thursday, March 4, 2027 at 9:00 AM, unless you move first."
    tod = players.tod.open_tab("/duels/{id}")
    expect_to_read(tod, "h1", "Eve puts Tod to bed")
    expect_to_read(tod, ".open-offer h2", "Eve offers")
    expect_to_read(tod, ".claim-warning p", warning)
    tod.click("Duels")
    expect_to_read(tod, ".duel .warning", warning)
  })
}

test "the words after a name read forward, whichever way the name runs" {
  play(() => {
    (name, letters) = each(("\u{202e}Sam", "Sam"), ("שרה", "שרה"), ("ليلى", "ليلى"))
    players = pair(name)
    tod = players.tod.open_tab("/duels/{players.given_up_by_eve()}")
    expect_to_read(tod, ".finale h2", "{letters} gave up. Tod wins!")
  })
}

// Has `look` see each screen and dialog that can have a name in it, for both players.
fn tour(players: Pair, look: fn(BrowserTab)) {
  Pair { eve, tod } = players
  deal_next(sample(patience: 24, sleep_point: 44))
  meltdown = players.start_duel()
  offer(tod, meltdown, [:dragon, :rocket, :bunny])
  eve.send(Server.moves.accept(meltdown, 1))
  offer(eve, meltdown, [:dragon, :rocket])
  tod.send(Server.moves.accept(meltdown, 2))

  called_off = players.start_duel()
  wait(24h)
  eve.send(Server.moves.call_off(called_off))
  abandoned = players.countered_by_eve()
  wait(72h)
  eve.send(Server.moves.claim_win(abandoned))
  given_up = players.given_up_by_eve()
  overdue = players.countered_by_eve()
  wait(72h)

  invitation = "/invite/{eve.send(Server.friends.my_link()) else never}"
  duels = [meltdown, called_off, abandoned, given_up, overdue].map(id => "/duels/{id}")
  for person in [copy eve, copy tod] {
    tab = person.open_tab("/")
    look(tab)
    for address in [Text("/scores"), invitation] + duels {
      tab.visit(address)
      look(tab)
    }

    tab.click(if tab.is_visible("Claim the win") { "Claim the win" } else { "Give up" })
    look(tab)
    tab.visit("/duels/{given_up}")
    tab.click("Try the ending again")
    look(tab)
    tab.visit("/friends")
    look(tab)
    tab.click(css("li button"))
    look(tab)
    tab.close()
  }

  look(joined_as("Mal", "mal").open_tab(invitation))
  look(signed_in("admin").open_tab("/people"))
}

test "no screen lets a name turn the words around it" {
  set_time_limit(3m)
  play(() => {
    tour(pair("Eve\u{2069}\u{202e}", "Tod \u{2067}שרה"), tab => {
      // Initials have a circle to themselves, with no words around them.
      shown = tab.texts(css("body :not(.avatar, :has(.avatar))"))
      for line in shown + [tab.title()] { expect reads_forward(line) }
    })
  })
}

fn is_inside(inner: BoundingBox, outer: BoundingBox) -> Bool {
  outer.x <= inner.x
    and inner.x + inner.width <= outer.x + outer.width + 0.5
    and outer.y <= inner.y
    and inner.y + inner.height <= outer.y + outer.height + 0.5
}

fn expect_to_fit(tab: BrowserTab, width: Int) {
  tab.resize(width, 800)
  expect not tab.overflows_horizontally(css("html, main"))
  bar = tab.bounding_box(css(".shell > header"))
  expect is_inside(tab.bounding_box(css(".brand")), bar)
  expect is_inside(tab.bounding_box(css("[aria-label='Sign out']")), BoundingBox {
    ..bar,
    x: 0.0,
    width: F64(width),
  })
}

const long_names: List<Text> = [
  "Alexandra Richardson-Whitfield",
  "María Fernanda de la Cruz Rodríguez",
  "W".repeat(100),
]

test "a long name leaves the page, the title and Sign out in their places, for both players" {
  set_time_limit(3m)
  play(() => {
    players = pair(long_names[each(0..3)])
    id = players.given_up_by_eve()
    invitation = "/invite/{players.eve.send(Server.friends.my_link()) else never}"
    tabs = [copy players.eve, copy players.tod].map(person => person.open_tab("/"))
    for address in [Text("/"), "/friends", "/scores", "/duels/{id}", invitation] {
      for tab in tabs {
        tab.visit(address)
        for width in [320, 390, 800, 1280] { expect_to_fit(tab, width) }
      }
    }

    stranger = joined_as("Mal", "mal").open_tab(invitation)
    for width in [320, 390, 800, 1280] { expect_to_fit(stranger, width) }
  })
}

test "the link to a result has room for whole words, however long the name beside it is" {
  play(() => {
    players = pair(long_names[0])
    _ = players.given_up_by_eve()
    tab = players.eve.open_tab("/")
    for width in [320, 390, 800, 1280] {
      tab.resize(width, 800)

      // "Richardson-Whitfield" is about 130 pixels wide, and a line is under 25 high.
      link = tab.bounding_box(css(".results a"))
      expect link.width > 130.0 and link.height < 75.0
    }
  })
}

// The longest that are allowed: one word, many words, the widest letter, and pictures that are
// joined so that no line can break among them, all in one and in fives.
const longest_names: List<Text> = [
  "W".repeat(100),
  "Wm. ".repeat(25),
  "\u{fdfd}".repeat(100),
  "\u{1f469}\u{200d}".repeat(50),
  ("\u{1f469}\u{200d}".repeat(4) + "\u{1f469}").repeat(11),
]

// The layout changes just after 768, and at 960.
const widths = [320, 390, 600, 768, 769, 800, 959, 960, 1280]

test "no name makes any screen or dialog spill sideways, at any width" {
  set_time_limit(5m)
  play(() => {
    name = longest_names[each(0..longest_names.size)]
    tour(pair(name, name), tab => {
      for width in widths {
        expect_to_fit(tab, width)
        expect not tab.overflows_horizontally(css(".card, .list, .standings, .past, dialog"))
      }
    })
  })
}

test "a letter that's wider than its column doesn't make the page scroll sideways" {
  set_time_limit(3m)
  play(() => {
    name = "\u{1f469}" + "\u{1f3ff}".repeat(9)
    tour(pair(name, name), tab => {
      tab.resize(320, 800)
      expect not tab.overflows_horizontally(css("html"))
    })
  })
}

test "Accept is in view on the smallest phone that NOTES.md gives, with the most above it" {
  set_time_limit(2m)
  play(() => {
    players = pair("Christopher", "Christopher")
    (eve, tod, id) = (copy players.eve, copy players.tod, players.start_duel())
    remark = Remark.of("W".repeat(80)) else never

    // A host who plays is told when they can leave, and later Tod is warned of a claim.
    offer(tod, id, [:dragon, :rocket, :bunny, :bus], remark)
    expect_accept_in_view(eve, id)
    eve.send(Server.moves.accept(id, 1))
    offer(eve, id, [:dragon, :bus, :twinkle, :rocket], remark)
    wait(25h)
    expect_accept_in_view(tod, id)
  })
}

fn expect_accept_in_view(player: TestClient, id: Str) {
  tab = player.open_tab("/")
  tab.resize(375, 830)
  tab.visit("/duels/{id}")
  for target in [css("h1"), css(".vetoes"), css(".open-offer"), "Accept"] {
    expect is_in_view(tab, target)
  }
}
