// Scenes in which a name could turn the words around it. Long names are in layout.tests.
import test_tabs { BrowserTab, css }
import server/scenarios { wait }
import ../share/name { reads_forward, visible }
import ./helpers/duel_steps { trio_named }
import ./helpers/tour { hosted_and_countered_by_pat, hosted_and_given_up_by_pat, tour }
import ./main { play }

with scenarios, test_tabs

fn expect_to_read(tab: BrowserTab, selector: Str, words: Str) {
  [shown] = tab.texts(css(selector)) else panic("only one should match")
  expect visible(shown) == words and reads_forward(shown)
}

test "a name that ends in a right-to-left override leaves the heading and the warnings forward" {
  play(() => {
    group = trio_named("Eve\u{202e}")
    id = hosted_and_countered_by_pat(group)
    wait(25h)
    warning =
      "Eve can claim the win from Thursday, March 4, 2027 at 9:00 AM, unless you move first."
    tod = group.tod.open_tab("/duels/{id}")
    expect_to_read(tod, "h1", "Eve puts Tod to bed")
    expect_to_read(tod, ".open-offer h2", "Eve offers")
    expect_to_read(tod, ".claim-warning p", warning)
    tod.click("Duels")
    expect_to_read(tod, ".duel .warning", warning)
  })
}

test "the words after a name read forward, whichever way the name runs" {
  play(() => {
    (name, letters) = each(("\u{202e}Sam", "Sam"), ("שרה", "שרה"), ("ليلى", "ليلى"))
    group = trio_named(name)
    tod = group.tod.open_tab("/duels/{hosted_and_given_up_by_pat(group)}")
    expect_to_read(tod, ".finale h2", "{letters} gave up. Tod wins!")
  })
}

test "no screen lets a name turn the words around it" {
  set_time_limit(3m)
  play(() => {
    tour(trio_named("Eve\u{2069}\u{202e}", "Tod \u{2067}שרה"), tab => {
      // Initials have a circle to themselves, with no words around them.
      shown = tab.texts(css("body :not(.avatar, :has(.avatar))"))
      for line in shown + [tab.title()] { expect reads_forward(line) }
    })
  })
}
