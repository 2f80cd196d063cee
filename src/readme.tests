// Follows the example in README.md, so change the two together.
import test_tabs { css, open_tab }
import server/scenarios { wait }
import ./account { join_by_form }
import ./helpers/screens { pick, score_on }
import ./main { play }

test "a newcomer gets from an empty server to a friend accepting their offer"
    with scenarios, test_tabs {
  play(() => {
    tod = open_tab("/")
    join_by_form(tod, "Tod")
    tod.click("Friends")
    tod.click("Make a link")
    tod.click("Copy")

    code = Text((tod.copied() else "").cut_last('/').1 else "")
    pat = open_tab("/invite/{code}", browser: "private")
    join_by_form(pat, "Pat")
    pat.click("Be friends with Tod")

    tod.click("Duels")
    tod.type("Parent", "Pat")
    tod.type("Toddler", "Tod (you)")
    tod.click("Start bedtime")
    pick(tod, [:cup, :bus])
    tod.click("Send offer")

    pat.click("Duels")
    pat.click(css(".duel h2", text: "Pat puts Tod to bed"))
    pat.click("Accept")
    wait(2s)
    expect score_on(tod) == ["2 of 10", "4"] and score_on(pat) == ["2 of 10", "4"]
    expect pat.is_visible("Your move. Make an offer.")
  })
}
