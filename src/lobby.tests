import test_tabs { css }
import server/scenarios { becomes_true, wait }
import ./account { joined }
import ./friends
import ./helpers/duel_steps { befriend, duel_that_ends, friend_id, start_duel, strike_deal, trio }
import ./helpers/screens { results_on }
import ./hosting
import ./main { play }
import ./moves

with scenarios

test "a newcomer has no duels, and is sent to add a friend" with test_tabs {
  play(() => {
    tab = joined("ann").open_tab("/")
    expect tab.is_visible("All quiet upstairs")
    tab.click("Add a friend")
    expect tab.address() == "/friends"
  })
}

test "a host pairs two friends, and the duel appears for each" with test_tabs {
  play(() => {
    group = trio()
    (hana, pat, tod) = (group.hana.open_tab("/"), group.pat.open_tab("/"), group.tod.open_tab("/"))
    hana.type("Parent", "Pat")
    hana.click("Start bedtime")
    expect hana.is_visible("Choose two different people.")
    hana.type("Toddler", "Tod")
    hana.click("Start bedtime")
    expect hana.address().starts_with("/duels/")
    expect becomes_true(2s, () => tod.is_visible("Your move"))
    expect becomes_true(2s, () => pat.is_visible("Waiting for the toddler"))
    expect pat.is_visible("Pat puts Tod to bed")
  })
}

test "a player who starts a pairing that they're already in lands in that duel" with test_tabs {
  play(() => {
    group = trio()
    befriend(group.pat, group.tod)
    id = start_duel(group)
    pat = group.pat.open_tab("/")
    pat.type("Parent", "Pat (you)")
    pat.type("Toddler", "Tod")
    pat.click("Start bedtime")
    expect pat.address() == "/duels/{id}"
    expect pat.is_visible("That duel has already begun, so here it is.")
    expect pat.is_visible("You're the parent. Hosted by Hana.")
  })
}

test "the host gets the pairing that the form showed, though their friends have changed since"
    with test_tabs {
  play(() => {
    group = trio()
    hana = group.hana.open_tab("/")
    parent = each("Hana", "Tod")
    if parent != "Hana" { hana.type("Parent", parent) }

    change = each("Al", "Zed", "Pat leaves")
    if change == "Pat leaves" {
      group.hana.send(Server.friends.remove(group.pat_id))
    } else {
      befriend(group.hana, joined(change))
    }

    wait(3s)
    hana.click("Start bedtime")
    if change == "Pat leaves" {
      expect hana.is_visible("Choose one of the options.")
    } else {
      expect hana.texts(css("h1")) == ["{parent} puts Pat to bed"]
    }
  })
}

test "one's own move is listed first, then the newest, and no duel that has ended" with test_tabs {
  play(() => {
    group = trio()
    hana_id = friend_id(group.pat, "Hana")
    _ = group.hana.send(Server.hosting.start(group.tod_id, hana_id))
    group.tod.send(Server.moves.call_off(start_duel(group)))
    id = start_duel(group)
    _ = group.hana.send(Server.hosting.start(hana_id, group.pat_id))
    wait(1m)
    strike_deal(group, id, [:dragon, :cup])

    tab = group.hana.open_tab("/")
    expect tab.texts(css(".duel h2"))
      == ["Tod puts Hana to bed", "Pat puts Tod to bed", "Hana puts Pat to bed"]
    expect tab.texts(css(".duel .badge"))
      == ["Your move", "Waiting for the parent", "Waiting for the toddler"]
    expect tab.texts(css(".duel p"))[1] == "2 of 10 treats in 7 minutes"
    expect tab.texts(css(".duel small")).map(line => Text(line.cut_text(" · ").0))
      == ["You're the toddler", "You're hosting", "You're the parent"]
  })
}

test "someone who was away sees how their latest three duels ended" with test_tabs {
  play(() => {
    group = trio()
    for _ in 0..3 { group.hana.send(Server.moves.call_off(start_duel(group))) }
    _ = duel_that_ends(group, :asleep)
    expect results_on(group.tod.open_tab("/")) == ["Pat won", "Called off", "Called off"]
  })
}
