// Where things are drawn, on phones and at other widths. These scenes run in Chromium.
import test_tabs { BoundingBox, BrowserTab, css }
import server/scenarios { TestClient, wait }
import ../share/bedtime { Remark }
import ../share/secrets { deal_next, sample }
import ../share/treats { Treat }
import ./account { joined }
import ./helpers/duel_steps {
  Trio, befriend, haggle, hosted_by_pat, link_of, offer, start_duel, strike_deal, trio, trio_named,
}
import ./helpers/screens { again, tile }
import ./helpers/tour { hosted_and_given_up_by_pat, tour }
import ./hosting
import ./main { play }
import ./moves

with scenarios, test_tabs

const longest_remark =
  "This is the very last one, and I really do mean it this time, so lie down please"

const long_names: List<Text> = [
  "Alexandra Richardson-Whitfield",
  "María Fernanda de la Cruz Rodríguez",
  "W".repeat(100),
]

// The longest that are allowed: one word, many words, the widest letter, and pictures that are
// joined so that no line can break among them, all in one and in fives.
const longest_names: List<Text> = [
  "W".repeat(100),
  "Wm. ".repeat(25),
  "\u{fdfd}".repeat(100),
  "\u{1f469}\u{200d}".repeat(50),
  ("\u{1f469}\u{200d}".repeat(4) + "\u{1f469}").repeat(11),
]

// The layout changes just after 768, and at 960.
const widths = [320, 390, 600, 768, 769, 800, 959, 960, 1280]

fn on_phone(person: TestClient, id: Str, width: Int = 390, height: Int = 800) -> BrowserTab {
  tab = person.open_tab("/")
  tab.resize(width, height)
  tab.visit("/duels/{id}")
  tab
}

// Whether all of it is between the bar at the top and the one at the bottom.
fn is_in_view(tab: BrowserTab, target: Str) -> Bool {
  (box, brand) = (tab.bounding_box(target), tab.bounding_box(css(".brand")))
  box.y >= brand.y + brand.height and box.y + box.height <= tab.bounding_box(css("nav")).y
}

fn expect_accept_in_view(player: TestClient, id: Str) {
  tab = on_phone(player, id, width: 375, height: 830)
  for target in [css("h1"), css(".vetoes"), css(".open-offer"), "Accept"] {
    expect is_in_view(tab, target)
  }
}

fn is_inside(inner: BoundingBox, outer: BoundingBox) -> Bool {
  outer.x <= inner.x
    and inner.x + inner.width <= outer.x + outer.width + 0.5
    and outer.y <= inner.y
    and inner.y + inner.height <= outer.y + outer.height + 0.5
}

fn expect_to_fit(tab: BrowserTab, width: Int) {
  tab.resize(width, 800)
  expect not tab.overflows_horizontally(css("html, main"))
  bar = tab.bounding_box(css(".shell > header"))
  expect is_inside(tab.bounding_box(css(".brand")), bar)
  expect is_inside(tab.bounding_box(css("[aria-label='Sign out']")), BoundingBox {
    ..bar,
    x: 0.0,
    width: F64(width),
  })
}

// Each match is one line of text, and none of it is cut off by its cell.
fn expect_whole(tab: BrowserTab, cells: Str, number: Str) {
  expect tab.bounding_boxes(css("{cells} :is({number})")).all(box => box.height < 25.0)
  expect not tab.overflows_horizontally(css("{cells}:has({number})"))
}

// Tod gives up this many duels.
fn win_for_pat(group: Trio, count: Int) {
  for _ in 0..count {
    id = start_duel(group)
    strike_deal(group, id, [:dragon, :rocket])
    group.tod.send(Server.moves.give_up(id))
  }
}

// ## A duel

test "on a phone, the vetoes, the offer and Accept are on the first screen, and Send offer follows the picking" {
  play(() => {
    group = trio()
    id = start_duel(group)
    offer(group.tod, id, [:cup])
    offer(group.pat, id, [:dragon, :bus, :twinkle, :glass], longest_remark)
    tod = on_phone(group.tod, id)
    for target in [css("h1"), css(".vetoes"), css(".open-offer"), "Accept"] {
      expect is_in_view(tod, target)
    }

    expect not tod.overflows_horizontally(css("html"))

    for treat in [Treat.dragon, Treat.boat, Treat.drop] {
      tod.scroll_by(css(".turn"), 0.0, tod.bounding_box(tile(treat)).y - 550.0)
      wait(1s)
      tod.click(tile(treat))
      expect is_in_view(tod, "Send offer") and is_in_view(tod, tile(treat))
      expect is_in_view(tod, css(".cost"))
    }

    // The answer is brought into view too.
    tod.click("Send offer")
    wait(2s)
    expect not is_in_view(tod, css(".open-offer"))
    offer(group.pat, id, [:dragon, :bus, :twinkle, :glass], longest_remark)
    wait(2s)
    expect is_in_view(tod, css(".open-offer")) and is_in_view(tod, "Accept")
    expect not tod.bounding_box(css(".turn")).overlaps(tod.bounding_box(css(".open-offer")))
    expect is_in_view(tod, css(".vetoes"))
    expect not tod.bounding_box(css(".turn")).overlaps(tod.bounding_box(css(".vetoes")))
  })
}

test "on a phone, a warning leaves room for the vetoes, the offer and Accept" {
  play(() => {
    group = trio()
    id = start_duel(group)
    haggle(group, id, 5)
    offer(group.pat, id, [:dragon, :bus, :twinkle, :glass], longest_remark)
    wait(24h)
    tod = on_phone(group.tod, id)
    for target in [css(".claim-warning"), css(".vetoes"), css(".open-offer"), "Accept"] {
      expect is_in_view(tod, target)
    }
  })
}

test "Accept is in view on the smallest phone that NOTES.md gives, with the most above it" {
  set_time_limit(2m)
  play(() => {
    group = trio_named("Christopher", "Christopher")
    id = hosted_by_pat(group)
    remark = Remark.of("W".repeat(80)) else never

    // A host who plays is told when they can leave, and later Tod is warned of a claim.
    offer(group.tod, id, [:dragon, :rocket, :bunny, :bus], remark)
    expect_accept_in_view(group.pat, id)
    group.pat.send(Server.moves.accept(id, 1))
    offer(group.pat, id, [:dragon, :bus, :twinkle, :rocket], remark)
    wait(25h)
    expect_accept_in_view(group.tod, id)
  })
}

test "the rematch's button, and then its link, are in the middle of their card" {
  play(() => {
    group = trio()
    id = start_duel(group)
    group.hana.send(Server.moves.call_off(id))
    hana = group.hana.open_tab("/duels/{id}")
    for label in ["Swap roles and play again", "Go to the rematch"] {
      wait(2s)
      (card, button) = (hana.bounding_box(css(".finale")), hana.bounding_box(label))
      expect (button.x + button.width / 2.0 - card.x - card.width / 2.0).abs() < 1.0
      expect button.width < card.width / 2.0
      _ = group.hana.send(Server.hosting.start(group.tod_id, group.pat_id))
    }
  })
}

test "on a phone, the button and the rematch both fit, and each try opens with its offer in view" {
  set_time_limit(2m)
  play(() => {
    group = trio()
    befriend(group.pat, group.tod)
    deal_next(sample(patience: 24, sleep_point: 44))
    id = start_duel(group)
    strike_deal(group, id, [:dragon, :rocket, :bunny])
    offer(group.pat, id, [:dragon, :bus, :twinkle, :glass], longest_remark)
    group.tod.send(Server.moves.accept(id, 2))
    tod = on_phone(group.tod, id)
    tod.resize(each(320, 390), 800)

    // The first time is on the real duel's screen, and the second at the end of the try.
    for _ in 0..2 {
      expect tod.is_visible("Meltdown! Both lose") and not tod.overflows_horizontally(css("html"))
      card = tod.bounding_box(css(".finale"))
      for label in [again, "Swap roles and play again"] {
        button = tod.bounding_box(label)
        expect card.x <= button.x and button.x + button.width <= card.x + card.width
      }

      tod.scroll_by(css(".finale"), 0.0, tod.bounding_box(again).y - 400.0)
      wait(1s)
      tod.click(again)
      wait(2s)
      for target in [css(".vetoes"), css(".open-offer"), "Accept"] {
        expect is_in_view(tod, target)
      }

      expect not tod.overflows_horizontally(css("html"))
      tod.click("Accept")
    }
  })
}

// ## Long names

test "on a phone, the longest name leaves room for Teddy's vetoes" {
  play(() => {
    group = trio_named("W".repeat(100))
    id = hosted_by_pat(group)
    offer(group.tod, id, [:cup])
    group.pat.send(Server.moves.accept(id, 1))
    group.pat.send(Server.moves.give_up(id))
    tab = on_phone(group.pat, id)
    expect not tab.overflows_horizontally(css("html"))
    tab.click(again)
    expect not tab.overflows_horizontally(css("html"))
    expect not tab.overflows_horizontally(css(".vetoes li:last-child .name"))
  })
}

test "a long name leaves the page, the title and Sign out in their places, for both players" {
  set_time_limit(3m)
  play(() => {
    group = trio_named(long_names[each(0..3)])
    id = hosted_and_given_up_by_pat(group)
    invitation = "/invite/{link_of(group.pat)}"
    tabs = group.players().map(person => person.open_tab("/"))
    for address in [Text("/"), "/friends", "/scores", "/duels/{id}", invitation] {
      for tab in tabs {
        tab.visit(address)
        for width in [320, 390, 800, 1280] { expect_to_fit(tab, width) }
      }
    }

    stranger = joined("Mal").open_tab(invitation)
    for width in [320, 390, 800, 1280] { expect_to_fit(stranger, width) }
  })
}

test "the link to a result has room for whole words, however long the name beside it is" {
  play(() => {
    group = trio_named(long_names[0])
    _ = hosted_and_given_up_by_pat(group)
    tab = group.pat.open_tab("/")
    for width in [320, 390, 800, 1280] {
      tab.resize(width, 800)

      // "Richardson-Whitfield" is about 130 pixels wide, and a line is under 25 high.
      link = tab.bounding_box(css(".results a"))
      expect link.width > 130.0 and link.height < 75.0
    }
  })
}

test "no name makes any screen or dialog spill sideways, at any width" {
  set_time_limit(5m)
  play(() => {
    name = longest_names[each(0..longest_names.size)]
    tour(trio_named(name, name), tab => {
      for width in widths {
        expect_to_fit(tab, width)
        expect not tab.overflows_horizontally(css(".card, .list, .standings, .past, dialog"))
      }
    })
  })
}

test "a letter that's wider than its column doesn't make the page scroll sideways" {
  set_time_limit(3m)
  play(() => {
    name = "\u{1f469}" + "\u{1f3ff}".repeat(9)
    tour(trio_named(name, name), tab => {
      tab.resize(320, 800)
      expect not tab.overflows_horizontally(css("html"))
    })
  })
}

// ## Large numbers

test "the number of wins is on one line, on any phone" {
  set_time_limit(3m)
  play(() => {
    group = trio()
    wins = each(12, 120)
    win_for_pat(group, wins)
    tab = group.pat.open_tab("/scores")
    one_line = tab.bounding_box(css(".standings b", text: "0")).height
    for width in 320..=430 {
      tab.resize(width, 800)
      expect tab.bounding_box(css(".standings b", text: "{wins}")).height < 1.5 * one_line
    }
  })
}

test "no number in the scores is split or cut off, at any width, even beside the longest name" {
  set_time_limit(3m)
  play(() => {
    group = trio_named("W".repeat(100))
    win_for_pat(group, each(5, 10, 120))
    tab = group.tod.open_tab("/scores")
    for width in 320..=1280 by 16 {
      tab.resize(width, 1200)
      expect_whole(tab, ".standings td", ".stickers + b, .figure")
      expect_whole(tab, ".past td", ".figure")
    }
  })
}
