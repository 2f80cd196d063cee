// Scenes in which someone has an awkward name.
import test_tabs { BoundingBox, BrowserTab, css }
import server/scenarios { TestClient, wait }
import ../share/bedtime { Remark }
import ../share/name { reads_forward, visible }
import ./account { joined }
import ./helpers/duel_steps { hosted_by_pat, link_of, offer, trio_named }
import ./helpers/screens { is_in_view }
import ./helpers/tour { hosted_and_countered_by_pat, hosted_and_given_up_by_pat, tour }
import ./main { play }
import ./moves

with scenarios, test_tabs

fn expect_to_read(tab: BrowserTab, selector: Str, words: Str) {
  [shown] = tab.texts(css(selector)) else panic("only one should match")
  expect visible(shown) == words and reads_forward(shown)
}

test "a name that ends in a right-to-left override leaves the heading and the warnings forward" {
  play(() => {
    group = trio_named("Eve\u{202e}")
    id = hosted_and_countered_by_pat(group)
    wait(25h)
    warning =
      "Eve can claim the win from Thursday, March 4, 2027 at 9:00 AM, unless you move first."
    tod = group.tod.open_tab("/duels/{id}")
    expect_to_read(tod, "h1", "Eve puts Tod to bed")
    expect_to_read(tod, ".open-offer h2", "Eve offers")
    expect_to_read(tod, ".claim-warning p", warning)
    tod.click("Duels")
    expect_to_read(tod, ".duel .warning", warning)
  })
}

test "the words after a name read forward, whichever way the name runs" {
  play(() => {
    (name, letters) = each(("\u{202e}Sam", "Sam"), ("שרה", "שרה"), ("ليلى", "ليلى"))
    group = trio_named(name)
    tod = group.tod.open_tab("/duels/{hosted_and_given_up_by_pat(group)}")
    expect_to_read(tod, ".finale h2", "{letters} gave up. Tod wins!")
  })
}

test "no screen lets a name turn the words around it" {
  set_time_limit(3m)
  play(() => {
    tour(trio_named("Eve\u{2069}\u{202e}", "Tod \u{2067}שרה"), tab => {
      // Initials have a circle to themselves, with no words around them.
      shown = tab.texts(css("body :not(.avatar, :has(.avatar))"))
      for line in shown + [tab.title()] { expect reads_forward(line) }
    })
  })
}

fn is_inside(inner: BoundingBox, outer: BoundingBox) -> Bool {
  outer.x <= inner.x
    and inner.x + inner.width <= outer.x + outer.width + 0.5
    and outer.y <= inner.y
    and inner.y + inner.height <= outer.y + outer.height + 0.5
}

fn expect_to_fit(tab: BrowserTab, width: Int) {
  tab.resize(width, 800)
  expect not tab.overflows_horizontally(css("html, main"))
  bar = tab.bounding_box(css(".shell > header"))
  expect is_inside(tab.bounding_box(css(".brand")), bar)
  expect is_inside(tab.bounding_box(css("[aria-label='Sign out']")), BoundingBox {
    ..bar,
    x: 0.0,
    width: F64(width),
  })
}

const long_names: List<Text> = [
  "Alexandra Richardson-Whitfield",
  "María Fernanda de la Cruz Rodríguez",
  "W".repeat(100),
]

test "a long name leaves the page, the title and Sign out in their places, for both players" {
  set_time_limit(3m)
  play(() => {
    group = trio_named(long_names[each(0..3)])
    id = hosted_and_given_up_by_pat(group)
    invitation = "/invite/{link_of(group.pat)}"
    tabs = group.players().map(person => person.open_tab("/"))
    for address in [Text("/"), "/friends", "/scores", "/duels/{id}", invitation] {
      for tab in tabs {
        tab.visit(address)
        for width in [320, 390, 800, 1280] { expect_to_fit(tab, width) }
      }
    }

    stranger = joined("Mal").open_tab(invitation)
    for width in [320, 390, 800, 1280] { expect_to_fit(stranger, width) }
  })
}

test "the link to a result has room for whole words, however long the name beside it is" {
  play(() => {
    group = trio_named(long_names[0])
    _ = hosted_and_given_up_by_pat(group)
    tab = group.pat.open_tab("/")
    for width in [320, 390, 800, 1280] {
      tab.resize(width, 800)

      // "Richardson-Whitfield" is about 130 pixels wide, and a line is under 25 high.
      link = tab.bounding_box(css(".results a"))
      expect link.width > 130.0 and link.height < 75.0
    }
  })
}

// The longest that are allowed: one word, many words, the widest letter, and pictures that are
// joined so that no line can break among them, all in one and in fives.
const longest_names: List<Text> = [
  "W".repeat(100),
  "Wm. ".repeat(25),
  "\u{fdfd}".repeat(100),
  "\u{1f469}\u{200d}".repeat(50),
  ("\u{1f469}\u{200d}".repeat(4) + "\u{1f469}").repeat(11),
]

// The layout changes just after 768, and at 960.
const widths = [320, 390, 600, 768, 769, 800, 959, 960, 1280]

test "no name makes any screen or dialog spill sideways, at any width" {
  set_time_limit(5m)
  play(() => {
    name = longest_names[each(0..longest_names.size)]
    tour(trio_named(name, name), tab => {
      for width in widths {
        expect_to_fit(tab, width)
        expect not tab.overflows_horizontally(css(".card, .list, .standings, .past, dialog"))
      }
    })
  })
}

test "a letter that's wider than its column doesn't make the page scroll sideways" {
  set_time_limit(3m)
  play(() => {
    name = "\u{1f469}" + "\u{1f3ff}".repeat(9)
    tour(trio_named(name, name), tab => {
      tab.resize(320, 800)
      expect not tab.overflows_horizontally(css("html"))
    })
  })
}

test "Accept is in view on the smallest phone that NOTES.md gives, with the most above it" {
  set_time_limit(2m)
  play(() => {
    group = trio_named("Christopher", "Christopher")
    id = hosted_by_pat(group)
    remark = Remark.of("W".repeat(80)) else never

    // A host who plays is told when they can leave, and later Tod is warned of a claim.
    offer(group.tod, id, [:dragon, :rocket, :bunny, :bus], remark)
    expect_accept_in_view(group.pat, id)
    group.pat.send(Server.moves.accept(id, 1))
    offer(group.pat, id, [:dragon, :bus, :twinkle, :rocket], remark)
    wait(25h)
    expect_accept_in_view(group.tod, id)
  })
}

fn expect_accept_in_view(player: TestClient, id: Str) {
  tab = player.open_tab("/")
  tab.resize(375, 830)
  tab.visit("/duels/{id}")
  for target in [css("h1"), css(".vetoes"), css(".open-offer"), "Accept"] {
    expect is_in_view(tab, target)
  }
}
