// What a scene does on the page, and what it reads there.
import test_tabs { BrowserTab, css }
import server/scenarios { TestClient, wait }
import ../../share/bedtime { Side }
import ../../share/treats { Treat }

// ## Playing

pub fn tile(treat: Treat) -> Text { css("[data-treat={treat.name}]") }

pub fn pick(tab: BrowserTab, treats: [Treat]) {
  for treat in treats { tab.click(tile(treat)) }
}

// Plays a practice to its end, and checks at each step that only a toddler is shown the yawns.
pub fn play_to_end(tab: BrowserTab, side: Side) {
  while tab.count(css(".finale")) == 0 {
    expect tab.has_text(tile(:cup), "yawn") == (side is :toddler)
    if tab.is_visible("Accept") {
      tab.click("Accept")
    } else if Treat.all.first_where(it => tab.is_enabled(tile(it))) is some(treat) {
      tab.click(tile(treat))
      tab.click("Send offer")
    }

    wait(3s)
  }
}

pub const again = "Try the ending again"

pub fn try_of(player: TestClient, id: Str) -> BrowserTab {
  tab = player.open_tab("/duels/{id}")
  tab.click(again)
  tab
}

// ## Reading a duel

// The treats collected, and the minutes used.
pub fn score_on(tab: BrowserTab) -> List<Text> { tab.texts(css(".score dd")) }

pub fn story_on(tab: BrowserTab) -> List<Text> { tab.texts(css(".history small")) }

pub fn vetoes_on(tab: BrowserTab) -> Text { tab.texts(css(".vetoes span")).join(" ") }

pub fn exits_on(tab: BrowserTab) -> List<Text> { tab.texts(css(".exits button")) }

// The open offer's heading, remark and treats.
pub fn offer_on(tab: BrowserTab) -> List<Text> { tab.texts(css(".open-offer :is(h2, q, strong)")) }

pub fn offered_treats_on(tab: BrowserTab) -> List<Text> { tab.texts(css(".open-offer strong")) }

// `part` is "filled" or "risky".
pub fn gauge_on(tab: BrowserTab, part: Str) -> Text {
  tab.attribute(css(".gauge .{part}"), "style") else ""
}

pub fn picture_on(tab: BrowserTab) -> Text { tab.name_of(css(".bedroom")) }

// ## Reading the scores

// Each player's name, wins, meltdowns, points and duels played.
pub fn chart_on(tab: BrowserTab) -> Text {
  tab.texts(css(".standings b, .standings .figure")).join(" ")
}

pub fn results_on(tab: BrowserTab) -> List<Text> { tab.texts(css(".results .badge")) }
