// Scenes in which people play through the page, each in a browser of their own.
import test_tabs { css }
import server/scenarios { becomes_true, wait }
import ./helpers/duel_steps { bedtime_of, offer, start_duel, strike_deal, trio }
import ./helpers/screens { gauge_on, offered_treats_on, pick, picture_on, score_on, story_on, tile }
import ./main { play }

with scenarios, test_tabs

test "an offer is countered and the counter accepted, while the host watches" {
  play(() => {
    group = trio()
    id = start_duel(group)
    address = "/duels/{id}"
    (hana, pat, tod) =
      (group.hana.open_tab(address), group.pat.open_tab(address), group.tod.open_tab(address))
    expect pat.is_visible("Waiting for Tod to make an offer.") and pat.is_disabled(tile(:cup))
    expect tod.is_disabled("Send offer")
    pick(tod, [:cup, :dragon, :bus, :dragon])
    expect tod.texts(css(".tray .badge"))[..2] == ["Takes 4 minutes", "Makes 2 of 10"]
    tod.click("“Pleeease?”")
    tod.click("Send offer")
    wait(2s)
    expect offered_treats_on(pat) == ["The Blue Cup", "Wheels on the Bus"]
    expect hana.is_visible("Tod offers") and hana.texts(css(".open-offer q")) == ["Pleeease?"]
    expect not hana.is_visible("Accept") and not tod.is_visible("Accept")

    pick(pat, [:bunny])
    pat.click("Send offer")
    wait(2s)
    tod.click("Accept")
    expect bedtime_of(group, id).given == [:bunny] and tod.is_visible("Your move. Make an offer.")
    expect becomes_true(2s, () => pat.is_visible("It's a deal! Waiting for Tod's next offer."))
  })
}

test "a remark is trimmed, and its field stops at 80 characters" {
  play(() => {
    group = trio()
    id = start_duel(group)
    tod = group.tod.open_tab("/duels/{id}")
    (typed, saved) = each((Text("  Please "), Text("Please")), ("W".repeat(81), "W".repeat(80)))
    pick(tod, [:cup])
    tod.type("Say something", typed)
    tod.click("Send offer")
    expect bedtime_of(group, id).offers[0].remark == saved
  })
}

test "only the toddler's shelves say how drowsy each treat makes them" {
  play(() => {
    group = trio()
    id = start_duel(group)
    :toddler(drowsiness) = group.tod.send(Server.duels.show(id)).seat else never
    lengths = [6, 5, 4, 3, 3, 2, 2, 1, 1].map(minutes => "{minutes} min")
    for i, shown in group.tod.open_tab("/duels/{id}").texts(css(".tile small")) {
      expect shown.starts_with("{lengths[i]} · {drowsiness.yawns[i]} yawn")
    }

    for other in [group.pat, group.hana] {
      expect other.open_tab("/duels/{id}").texts(css(".tile small")) == lengths
    }
  })
}

test "each player's meter and forecast come from their own secret" {
  play(() => {
    group = trio()
    id = start_duel(group)
    :parent(patience) = group.pat.send(Server.duels.show(id)).seat else never
    :toddler(drowsiness) = group.tod.send(Server.duels.show(id)).seat else never
    strike_deal(group, id, [:dragon, :cup])
    offer(group.pat, id, [:bus, :twinkle])
    (yawns, shared) = (drowsiness.yawns, ["Takes 5 minutes", "Makes 4 of 10"].map(it => Text(it)))

    pat = group.pat.open_tab("/duels/{id}")
    expect pat.is_visible("{patience - 7} of {patience} minutes of patience left")
    expect pat.texts(css(".forecast span"))
      == shared + ["Leaves {patience - 12} minutes of patience"]
    expect gauge_on(pat, "filled").contains(" {100 * (patience - 7) / patience}%")

    (tod, so_far) = (group.tod.open_tab("/duels/{id}"), Int(yawns[0] + yawns[7]))
    expect tod.is_visible("{so_far} yawns so far")
      and gauge_on(tod, "filled").contains(" {100 * so_far / 44}%")
    expect tod.texts(css(".forecast span"))
      == shared + ["Still awake at {so_far + yawns[3] + yawns[5]} yawns"]

    hana = group.hana.open_tab("/duels/{id}")
    expect hana.texts(css(".forecast span")) == shared and hana.count(css(".gauge")) == 0
  })
}

test "the score, the stars and the clock count only what was accepted" {
  play(() => {
    group = trio()
    id = start_duel(group)
    offer(group.tod, id, [:rocket])
    strike_deal(group, id, [:dragon, :cup, :bus])
    offer(group.tod, id, [:drop])
    tab = group.pat.open_tab("/duels/{id}")
    expect score_on(tab) == ["3 of 10", "10"]
    expect tab.count(css(".star")) == 10 and tab.count(css(".star.lit")) == 3
    expect tab.attribute(css(".minute-hand"), "transform") == "rotate(60)"
    expect picture_on(tab) == "At 8:10, the toddler is wide awake."
  })
}

test "the story so far has each answered offer, newest first" {
  play(() => {
    group = trio()
    id = start_duel(group)
    offer(group.tod, id, [:cup], "Pleeease?")
    strike_deal(group, id, [:bunny, :bus])
    offer(group.tod, id, [:drop])
    tab = group.hana.open_tab("/duels/{id}")
    expect story_on(tab) == ["Pat's offer · accepted", "Tod's offer · turned down"]
    expect tab.texts(css(".history li p")) == ["Brave Bunny → Wheels on the Bus", "The Blue Cup"]
    expect tab.texts(css(".history q")) == ["Pleeease?"] and tab.count(css("del")) == 0
  })
}

test "an offer is made once, whatever the network does" {
  play(() => {
    group = trio()
    id = start_duel(group)
    tod = group.tod.open_tab("/duels/{id}")
    pick(tod, [:cup])
    tod.set_network(each(:lost_request(1), :lost_reply(1), :repeat(5s)))
    tod.click("Send offer")
    wait(45s)
    expect bedtime_of(group, id).offers.size == 1 and tod.is_visible("Waiting for Pat to answer.")
    expect not tod.has_text(css("body"), "moved on")
  })
}

test "Accept on a screen that's behind doesn't take the newer offer, and says why" {
  play(() => {
    group = trio()
    id = start_duel(group)
    offer(group.tod, id, [:cup])
    laptop = group.pat.open_tab("/duels/{id}")
    laptop.set_network(:late_request(1s))
    laptop.click("Accept")
    offer(group.pat, id, [:bus])
    offer(group.tod, id, [:dragon])
    refusal = "That isn't the latest offer, so it can't be accepted."
    expect becomes_true(5s, () => laptop.is_visible(refusal))
    expect offered_treats_on(laptop) == ["The Long Dragon"]
    expect bedtime_of(group, id).given.is_empty()
  })
}

test "the forecasts warn of sleep and of a meltdown" {
  play(() => {
    group = trio()
    id = start_duel(group)

    // However they're dealt, the three stories take 15 minutes and cause 18 yawns.
    strike_deal(group, id, [:dragon, :rocket, :bunny])
    offer(group.pat, id, [:dragon, :rocket, :bunny])
    tod = group.tod.open_tab("/duels/{id}")
    expect tod.is_visible("38% chance of sleep by 36 yawns")

    // The three songs take 8 minutes and cause 13 yawns.
    strike_deal(group, id, [:bus, :boat, :twinkle])
    offer(group.pat, id, [:dragon, :rocket, :bunny])
    expect becomes_true(2s, () => tod.is_visible("Sure to be asleep by 49 yawns"))
    pat = group.pat.open_tab("/duels/{id}")
    expect pat.is_visible("A meltdown, unless they nod off first")
    expect picture_on(tod).ends_with("yawning.")
    expect picture_on(pat).ends_with("wide awake.")
  })
}

test "a tab in the background says when it's the player's move" {
  play(() => {
    group = trio()
    id = start_duel(group)
    pat = group.pat.open_tab("/duels/{id}")
    pat.hide()
    wait(5m)
    expect pat.title() == "Pat puts Tod to bed"
    offer(group.tod, id, [:cup])
    expect becomes_true(1m, () => pat.title() == "Your move · Pat puts Tod to bed")
  })
}
