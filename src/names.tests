// Scenes in which someone has an awkward name.
import test_tabs { BrowserTab, css }
import server/scenarios { TestClient, wait }
import ../share/name { reads_forward, visible }
import ./account { joined, joined_as }
import ./friends { befriend }
import ./main { play }
import ./moves { offer }
import ./hosting

with scenarios, test_tabs

// Eve has the awkward name, and hosts her duels with Tod.
data Pair { eve: TestClient, tod: TestClient }

fn pair(name: Str) -> Pair {
  (eve, tod) = (joined_as(name, "eve"), joined("Tod"))
  befriend(eve, tod)
  Pair { eve, tod }
}

// Eve is the parent. Returns the duel's id.
fn Pair.start_duel(self) -> Text {
  [parent, toddler] = @eve.send(Server.hosting.candidates()) else never
  @eve.send(Server.hosting.start(parent.id, toddler.id)).id
}

fn Pair.countered_by_eve(self) -> Text {
  id = @start_duel()
  offer(@tod, id, [:cup])
  offer(@eve, id, [:dragon])
  id
}

fn Pair.given_up_by_eve(self) -> Text {
  id = @countered_by_eve()
  @eve.send(Server.moves.give_up(id))
  id
}

fn expect_to_read(tab: BrowserTab, selector: Str, words: Str) {
  [shown] = tab.texts(css(selector)) else panic("only one should match")
  expect visible(shown) == words and reads_forward(shown)
}

test "a name that ends in a right-to-left override leaves the heading and the warnings forward" {
  play(() => {
    players = pair("Eve\u{202e}")
    id = players.countered_by_eve()
    wait(25h)
    warning =
      "Eve can claim the win from Thursday, March 4, 2027 at 9:00 AM, unless you move first."
    tod = players.tod.open_tab("/duels/{id}")
    expect_to_read(tod, "h1", "Eve puts Tod to bed")
    expect_to_read(tod, ".open-offer h2", "Eve offers")
    expect_to_read(tod, ".claim-warning p", warning)
    tod.click("Duels")
    expect_to_read(tod, ".duel .warning", warning)
  })
}

test "the words after a name read forward, whichever way the name runs" {
  play(() => {
    (name, letters) = each(("\u{202e}Sam", "Sam"), ("שרה", "שרה"), ("ليلى", "ليلى"))
    players = pair(name)
    tod = players.tod.open_tab("/duels/{players.given_up_by_eve()}")
    expect_to_read(tod, ".finale h2", "{letters} gave up. Tod wins!")
  })
}
