// Scenes in which a visitor practices against Teddy.
import test_tabs { css, open_tab }
import server/scenarios { wait }
import ../share/bedtime { Side }
import ../share/treats { Treat }
import ./helpers/screens { play_to_end, score_on, tile, vetoes_on }
import ./main { play }

with scenarios, test_tabs

test "a visitor plays a practice duel to its end, on either side" with scenarios, test_tabs {
  play(() => {
    tab = open_tab("/practice")
    (side, other) = each((Side.toddler, "parent"), (Side.parent, "toddler"))
    tab.click("Be the {side.name}")
    play_to_end(tab, side)
    tab.click("Swap roles and play again")
    expect tab.is_visible("You're the {other}. This is only practice.")
    expect score_on(tab) == ["0 of 10", "0"]
  })
}

test "practice has the same vetoes, and no giving up" with scenarios, test_tabs {
  play(() => {
    tab = open_tab("/practice")
    tab.click("Be the parent")
    wait(3s)
    expect vetoes_on(tab) == "Guest 3 vetoes Teddy 3 vetoes"

    // Three sips can't end a duel, even if he takes them all.
    for sip in [Treat.cup, :drop, :glass] {
      tab.click(tile(sip))
      tab.click("Send offer")
      wait(5s)
    }

    expect vetoes_on(tab).starts_with("Guest No vetoes") and not tab.is_visible("Send offer")
    expect tab.is_visible(
      "Your move. You have no vetoes left, so you can't counter. Accept to go on."
    )
  })
}

test "a visitor reads the rules, and their practice duel waits for them" with scenarios, test_tabs {
  play(() => {
    tab = open_tab("/")
    tab.click("Play Teddy without an account")
    tab.click("Be the toddler")
    tab.click("Rules")
    expect tab.has_text(css("main"), "24 to 36 minutes")
      and tab.has_text(css("main"), "32 to 44 yawns")
    expect tab.is_visible("Giving up") and tab.has_text(css("li"), "24 hours have passed")
    expect tab.has_text(css("main"), "start with 3 vetoes")
      and tab.has_text(css("main"), "72 hours have passed")
    expect tab.has_text(css("main"), "“Try the ending again” picks it up against Teddy")
    tab.click("Try it against Teddy")
    expect tab.is_visible("Teddy puts Guest to bed")
  })
}
