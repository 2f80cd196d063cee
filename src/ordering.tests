// Scenes in which someone puts a bundle in order, and sends it.
import test_tabs { BoundingBox, BrowserTab, css, open_tab }
import server/scenarios
import ../share/bedtime { Offer }
import ../share/secrets { deal_next, sample }
import ./helpers/duel_steps { bedtime_of, start_duel, strike_deal, trio }
import ./helpers/screens { offered_treats_on, pick, tile }
import ./main { play }

with scenarios, test_tabs

// A treat that's being moved keeps its place in the document, so this goes by where each is drawn.
fn shown_on(tab: BrowserTab) -> List<Text> {
  (titles, boxes) = (tab.texts(css(".picked")), tab.bounding_boxes(css(".picked")))
  places = List.filled_by(titles.size, i => (boxes.count(it => comes_before(it, boxes[i])), i))
  places.sorted().map(place => titles[place.1])
}

fn comes_before(one: BoundingBox, other: BoundingBox) -> Bool {
  if (one.y - other.y).abs() < one.height { one.x < other.x } else { one.y < other.y }
}

type Step = lift | tap_row | drag | left | right | drop | escape | toggle_boat | add_remark
type Steps = List<Step> where it.size <= 5
type Sending = click | tap | enter_on_button | enter_in_field

test "a treat that's been moved is sent where it's shown, whether or not it's been dropped" {
  set_time_limit(2m)
  play(() => {
    group = trio()
    id = start_duel(group)
    is_practice = each(false, true)
    tod = group.tod.open_tab(if is_practice { "/practice" } else { "/duels/{id}" })
    if is_practice { tod.click("Be the toddler") }
    pick(tod, [:dragon, :bus, :cup])
    tod.click("Move The Blue Cup")
    tod.press("left")
    tod.press("left")
    if each(false, true) { tod.press("space") }
    tod.click("Send offer")
    expect offered_treats_on(tod) == ["The Blue Cup", "The Long Dragon", "Wheels on the Bus"]
    expect is_practice or bedtime_of(group, id).offers[0].treats == [:cup, :dragon, :bus]
  })
}

test "Tab puts a lifted treat back, and a click on a stock line leaves it where it's shown" {
  play(() => {
    group = trio()
    id = start_duel(group)
    tod = group.tod.open_tab("/duels/{id}")
    pick(tod, [:dragon, :bus, :cup])
    tod.click("Move The Blue Cup")
    tod.press("left")
    tod.press("left")
    saved = if each(true, false) {
      tod.press("tab")
      Offer { treats: [:dragon, :bus, :cup], remark: "" }
    } else {
      tod.click("“Pleeease?”")
      Offer { treats: [:cup, :dragon, :bus], remark: "Pleeease?" }
    }

    tod.click("Send offer")
    expect bedtime_of(group, id).offers == [saved]
  })
}

test "the forecast follows a treat that's being moved, and Escape puts it back" {
  play(() => {
    group = trio()
    deal_next(sample(patience: 36, sleep_point: 44))
    id = start_duel(group)
    for _ in 0..2 { strike_deal(group, id, [:cup, :drop, :bus, :twinkle]) }
    tod = group.tod.open_tab("/duels/{id}")

    // Only two of these can be given, so their order decides which.
    pick(tod, [:dragon, :bunny, :rocket])
    tod.click("Move Off to the Moon")
    tod.press("left")
    expect tod.is_visible("Takes 11 minutes") and tod.is_visible("8% chance of sleep by 32 yawns")
    tod.press("escape")
    expect tod.is_visible("Takes 10 minutes") and tod.is_visible("31% chance of sleep by 35 yawns")
    tod.click("Send offer")
    expect bedtime_of(group, id).offers[2].treats == [:dragon, :bunny, :rocket]
  })
}

test "however a bundle is handled and sent, the offer has the order that was on the screen" (
  steps: Steps,
  sending: Sending,
) {
  play(() => {
    tab = open_tab("/practice")
    tab.resize(1280, 1000)
    tab.click("Be the toddler")
    pick(tab, [:drop, :bunny, :cup])
    tab.click("Move The Blue Cup")
    tab.press("left")
    for step in steps {
      match step {
        :lift => tab.click("Move One Tiny Sip")
        :tap_row => tab.tap(css(".picked", text: "Brave Bunny"))
        :drag => tab.drag("Move Brave Bunny", css(".picked", text: "One Tiny Sip"))
        :left | :right | :escape => tab.press(step.name)
        :drop => tab.press_in("Move The Blue Cup", "space")
        :toggle_boat => tab.click(tile(:boat))
        :add_remark => tab.type("Say something", "Please")
      }
    }

    seen = shown_on(tab)
    match sending {
      :click => tab.click("Send offer")
      :tap => tab.tap("Send offer")
      :enter_on_button => tab.press_in("Send offer", "enter")
      :enter_in_field => tab.press_in("Say something", "enter")
    }

    expect offered_treats_on(tab) == seen
  })
}

test "a bundle can be reordered, stops at four, and can't have a treat that's all gone" {
  play(() => {
    group = trio()
    id = start_duel(group)
    strike_deal(group, id, [:cup, :bus])
    strike_deal(group, id, [:cup])
    tod = group.tod.open_tab("/duels/{id}")
    expect tod.has_text(tile(:bus), "1 left") and tod.has_text(tile(:cup), "All gone")
    expect tod.is_disabled(tile(:cup))
    pick(tod, [:bus, :drop, :boat, :glass])
    expect tod.is_disabled(tile(:dragon))

    tod.press_in(css(".tray li:first-child button"), "space")
    tod.press("right")
    tod.press("space")
    tod.click("Send offer")
    expect bedtime_of(group, id).offers[2].treats == [:drop, :bus, :boat, :glass]
  })
}
