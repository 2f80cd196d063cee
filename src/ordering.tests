// Scenes in which someone puts a bundle in order, and sends it.
import test_tabs { BrowserTab, css }
import server/scenarios
import ./duels { pick }
import ./hosting { start_duel, trio }
import ./main { play }
import ./moves { bedtime_of }

with scenarios, test_tabs

fn sent_on(tab: BrowserTab) -> List<Text> { tab.texts(css(".open-offer strong")) }

test "a treat that's been moved is sent where it's shown, whether or not it's been dropped" {
  set_time_limit(2m)
  play(() => {
    group = trio()
    id = start_duel(group)
    is_practice = each(false, true)
    tod = group.tod.open_tab(if is_practice { "/practice" } else { "/duels/{id}" })
    if is_practice { tod.click("Be the toddler") }
    pick(tod, [:dragon, :bus, :cup])
    tod.click("Move The Blue Cup")
    tod.press("left")
    tod.press("left")
    if each(false, true) { tod.press("space") }
    tod.click("Send offer")
    expect sent_on(tod) == ["The Blue Cup", "The Long Dragon", "Wheels on the Bus"]
    expect is_practice or bedtime_of(group, id).offers[0].treats == [:cup, :dragon, :bus]
  })
}
