// Scenes in which people play through the page, each in a browser of their own.
import test_tabs { BrowserTab, css }
import server/scenarios { TestClient, becomes_true, kill, start, wait }
import ../share/secrets { Verdict }
import ../share/treats { Treat }
import ./helpers/duel_steps {
  bedtime_of, duel_that_ends, haggle, hosted_by_pat, left_with_tod, offer, play_out, start_duel,
  strike_deal, trio,
}
import ./helpers/screens {
  exits_on, gauge_on, is_in_view, longest_remark, offered_treats_on, on_phone, pick, picture_on,
  score_on, story_on, tile, vetoes_on,
}
import ./hosting
import ./main { play }
import ./moves

with scenarios, test_tabs

test "an offer is countered and the counter accepted, while the host watches" {
  play(() => {
    group = trio()
    id = start_duel(group)
    address = "/duels/{id}"
    (hana, pat, tod) =
      (group.hana.open_tab(address), group.pat.open_tab(address), group.tod.open_tab(address))
    expect pat.is_visible("Waiting for Tod to make an offer.") and pat.is_disabled(tile(:cup))
    expect tod.is_disabled("Send offer")
    pick(tod, [:cup, :dragon, :bus, :dragon])
    expect tod.texts(css(".tray .badge"))[..2] == ["Takes 4 minutes", "Makes 2 of 10"]
    tod.click("“Pleeease?”")
    tod.click("Send offer")
    wait(2s)
    expect offered_treats_on(pat) == ["The Blue Cup", "Wheels on the Bus"]
    expect hana.is_visible("Tod offers") and hana.texts(css(".open-offer q")) == ["Pleeease?"]
    expect not hana.is_visible("Accept") and not tod.is_visible("Accept")

    pick(pat, [:bunny])
    pat.click("Send offer")
    wait(2s)
    tod.click("Accept")
    expect bedtime_of(group, id).given == [:bunny] and tod.is_visible("Your move. Make an offer.")
    expect becomes_true(2s, () => pat.is_visible("It's a deal! Waiting for Tod's next offer."))
  })
}

test "only the toddler's shelves say how drowsy each treat makes them" {
  play(() => {
    group = trio()
    id = start_duel(group)
    :toddler(drowsiness) = group.tod.send(Server.duels.show(id)).seat else never
    lengths = [6, 5, 4, 3, 3, 2, 2, 1, 1].map(minutes => "{minutes} min")
    for i, shown in group.tod.open_tab("/duels/{id}").texts(css(".tile small")) {
      expect shown.starts_with("{lengths[i]} · {drowsiness.yawns[i]} yawn")
    }

    for other in [group.pat, group.hana] {
      expect other.open_tab("/duels/{id}").texts(css(".tile small")) == lengths
    }
  })
}

test "a bundle can be reordered, stops at four, and can't have a treat that's all gone" {
  play(() => {
    group = trio()
    id = start_duel(group)
    strike_deal(group, id, [:cup, :bus])
    strike_deal(group, id, [:cup])
    tod = group.tod.open_tab("/duels/{id}")
    expect tod.has_text(tile(:bus), "1 left") and tod.has_text(tile(:cup), "All gone")
    expect tod.is_disabled(tile(:cup))
    pick(tod, [:bus, :drop, :boat, :glass])
    expect tod.is_disabled(tile(:dragon))

    tod.press_in(css(".tray li:first-child button"), "space")
    tod.press("right")
    tod.press("space")
    tod.click("Send offer")
    expect bedtime_of(group, id).offers[2].treats == [:drop, :bus, :boat, :glass]
  })
}

test "each player's meter and forecast come from their own secret" {
  play(() => {
    group = trio()
    id = start_duel(group)
    :parent(patience) = group.pat.send(Server.duels.show(id)).seat else never
    :toddler(drowsiness) = group.tod.send(Server.duels.show(id)).seat else never
    strike_deal(group, id, [:dragon, :cup])
    offer(group.pat, id, [:bus, :twinkle])
    (yawns, shared) = (drowsiness.yawns, ["Takes 5 minutes", "Makes 4 of 10"].map(it => Text(it)))

    pat = group.pat.open_tab("/duels/{id}")
    expect pat.is_visible("{patience - 7} of {patience} minutes of patience left")
    expect pat.texts(css(".forecast span"))
      == shared + ["Leaves {patience - 12} minutes of patience"]
    expect gauge_on(pat, "filled").contains(" {100 * (patience - 7) / patience}%")

    (tod, so_far) = (group.tod.open_tab("/duels/{id}"), Int(yawns[0] + yawns[7]))
    expect tod.is_visible("{so_far} yawns so far")
      and gauge_on(tod, "filled").contains(" {100 * so_far / 44}%")
    expect tod.texts(css(".forecast span"))
      == shared + ["Still awake at {so_far + yawns[3] + yawns[5]} yawns"]

    hana = group.hana.open_tab("/duels/{id}")
    expect hana.texts(css(".forecast span")) == shared and hana.count(css(".gauge")) == 0
  })
}

test "the score, the stars and the clock count only what was accepted" {
  play(() => {
    group = trio()
    id = start_duel(group)
    offer(group.tod, id, [:rocket])
    strike_deal(group, id, [:dragon, :cup, :bus])
    offer(group.tod, id, [:drop])
    tab = group.pat.open_tab("/duels/{id}")
    expect score_on(tab) == ["3 of 10", "10"]
    expect tab.count(css(".star")) == 10 and tab.count(css(".star.lit")) == 3
    expect tab.attribute(css(".minute-hand"), "transform") == "rotate(60)"
    expect picture_on(tab) == "At 8:10, the toddler is wide awake."
  })
}

test "the story so far has each answered offer, newest first" {
  play(() => {
    group = trio()
    id = start_duel(group)
    offer(group.tod, id, [:cup], "Pleeease?")
    strike_deal(group, id, [:bunny, :bus])
    offer(group.tod, id, [:drop])
    tab = group.hana.open_tab("/duels/{id}")
    expect story_on(tab) == ["Pat's offer · accepted", "Tod's offer · turned down"]
    expect tab.texts(css(".history li p")) == ["Brave Bunny → Wheels on the Bus", "The Blue Cup"]
    expect tab.texts(css(".history q")) == ["Pleeease?"] and tab.count(css("del")) == 0
  })
}

test "an offer is made once, whatever the network does" {
  play(() => {
    group = trio()
    id = start_duel(group)
    tod = group.tod.open_tab("/duels/{id}")
    pick(tod, [:cup])
    tod.set_network(each(:lost_request(1), :lost_reply(1), :repeat(5s)))
    tod.click("Send offer")
    wait(45s)
    expect bedtime_of(group, id).offers.size == 1 and tod.is_visible("Waiting for Pat to answer.")
    expect not tod.has_text(css("body"), "moved on")
  })
}

test "Accept on a screen that's behind doesn't take the newer offer, and says why" {
  play(() => {
    group = trio()
    id = start_duel(group)
    offer(group.tod, id, [:cup])
    laptop = group.pat.open_tab("/duels/{id}")
    laptop.set_network(:late_request(1s))
    laptop.click("Accept")
    offer(group.pat, id, [:bus])
    offer(group.tod, id, [:dragon])
    refusal = "That isn't the latest offer, so it can't be accepted."
    expect becomes_true(5s, () => laptop.is_visible(refusal))
    expect offered_treats_on(laptop) == ["The Long Dragon"]
    expect bedtime_of(group, id).given.is_empty()
  })
}

test "a duel is played to its end, and the host's rematch swaps the roles" {
  play(() => {
    group = trio()
    id = start_duel(group)
    play_out(group, id, [:dragon, :rocket, :bunny, :bus, :boat])
    (pat, hana) = (group.pat.open_tab("/duels/{id}"), group.hana.open_tab("/duels/{id}"))
    expect pat.texts(css(".finale li")) == bedtime_of(group, id).given.map(it => Text(it.title))
    for button in ["Send offer", "Accept", "Call off", "Give up", "Swap roles and play again"] {
      expect not pat.is_visible(button)
    }

    hana.click("Swap roles and play again")
    wait(2s)
    pat.click("Go to the rematch")
    expect pat.address() == hana.address() and pat.title() == "Your move · Tod puts Pat to bed"
  })
}

test "a player calls a duel off, once they're sure, and the other is told who did" {
  play(() => {
    group = trio()
    id = start_duel(group)
    offer(group.tod, id, [:cup])
    (pat, tod) = (group.pat.open_tab("/duels/{id}"), group.tod.open_tab("/duels/{id}"))
    pat.click("Call off")
    pat.click("Keep playing")
    expect bedtime_of(group, id).ending is none
    pat.click("Call off")
    pat.click("Call it off")
    expect becomes_true(2s, () => tod.is_visible("Pat called it off."))
    expect story_on(tod) == ["Tod's offer · never answered"]
  })
}

test "a player gives up once they've been told the cost, and a rematch follows as usual" {
  play(() => {
    group = trio()
    id = start_duel(group)
    offer(group.tod, id, [:cup, :bus, :bunny])
    tabs = group.everyone().map(it => it.open_tab("/duels/{id}"))
    [hana, pat, _] = tabs else never
    expect tabs.map(exits_on) == [["Call off"], ["Call off"], ["Call off"]]
    pat.click("Accept")
    wait(2s)
    expect tabs.map(exits_on) == [["Call off"], ["Give up"], ["Give up"]]
    expect tabs.all(tab => tab.count(css(".no-exit")) == 0)

    pat.click("Give up")
    expect pat.is_visible("You lose and Tod wins, and it counts on the sticker chart.")
    pat.click("Keep playing")
    expect bedtime_of(group, id).ending is none
    pat.click("Give up")
    pat.click("Give up and lose")
    wait(2s)
    for tab in tabs {
      expect tab.is_visible("Pat gave up. Tod wins!") and exits_on(tab).is_empty()
      expect score_on(tab) == ["3 of 10", "8"] and tab.count(css(".no-exit")) == 0
    }

    hana.click("Swap roles and play again")
    expect hana.is_visible("Tod puts Pat to bed")
  })
}

test "a host who plays is told when they can leave, until the duel is under way" {
  play(() => {
    group = trio()
    id = hosted_by_pat(group)
    (pat, tod) = (group.pat.open_tab("/duels/{id}"), group.tod.open_tab("/duels/{id}"))
    expect exits_on(pat).is_empty() and exits_on(tod) == ["Call off"]
    expect pat.has_text(css(".no-exit"), "You can give up once you've both made a move.")
    expect pat.has_text(css(".no-exit"), "If you're still waiting on Mar 2, 2027, 9:00")

    offer(group.tod, id, [:cup])
    wait(2s)
    expect exits_on(pat).is_empty() and exits_on(tod) == ["Call off"]
    expect pat.has_text(css(".no-exit"), "if you're kept waiting for 24 hours.")

    offer(group.pat, id, [:bus])
    wait(2s)
    expect exits_on(pat) == ["Give up"] and exits_on(tod) == ["Give up"]
    expect pat.count(css(".no-exit")) == 0
  })
}

test "Call off appears after a day's wait, and is refused if the other has moved meanwhile" {
  play(() => {
    group = trio()
    id = start_duel(group)
    offer(group.tod, id, [:cup])
    offer(group.pat, id, [:bus])
    wait(23h + 59m)
    (pat, tod) = (group.pat.open_tab("/duels/{id}"), group.tod.open_tab("/duels/{id}"))
    wait(55s)
    expect exits_on(pat) == ["Give up"]
    wait(6s)
    expect exits_on(pat) == ["Call off", "Give up"] and exits_on(tod) == ["Give up"]

    pat.click("Call off")
    expect pat.is_visible("It ends for everyone, and nobody wins or loses.")
    pat.set_network(:late_request(1s))
    pat.click("Call it off")
    offer(group.tod, id, [:drop])
    expect becomes_true(
      5s,
      () => pat.is_visible("You can't call this duel off now, so it goes on."),
    )
    expect becomes_true(5s, () => exits_on(pat) == ["Give up"])
    expect bedtime_of(group, id).ending is none
  })
}

fn warnings_on(tab: BrowserTab) -> List<Text> { tab.texts(css(".claim-warning p, .duel .warning")) }

test "after a day, both players are told when the win can be claimed, there and in their lists" {
  play(() => {
    group = trio()
    id = left_with_tod(group)
    wait(23h + 59m)
    address = each(Text("/"), "/duels/{id}")
    tabs = group.everyone().map(it => it.open_tab(address))
    wait(55s)
    expect tabs.all(tab => warnings_on(tab).is_empty())
    wait(6s)
    thursday = "Thursday, March 4, 2027 at 8:00 PM"
    expect tabs.map(warnings_on) == [
      [],
      ["You can claim the win from {thursday}, unless Tod moves first."],
      ["Pat can claim the win from {thursday}, unless you move first."],
    ]

    group.tod.send(Server.moves.accept(id, 2))
    expect becomes_true(2s, () => tabs.all(tab => warnings_on(tab).is_empty()))
  })
}

test "Claim the win appears by itself after 72 hours, and asks first" {
  play(() => {
    group = trio()
    id = left_with_tod(group)
    wait(71h + 59m)
    tabs = group.everyone().map(it => it.open_tab("/duels/{id}"))
    [_, pat, _] = tabs else never
    wait(55s)
    expect not pat.is_visible("Claim the win")
    wait(6s)
    expect tabs.map(tab => tab.is_visible("Claim the win")) == [false, true, false]
    expect exits_on(pat) == ["Call off", "Give up"]

    pat.click("Claim the win")
    expect pat.is_visible("You win and Tod loses, and it counts on the sticker chart.")
    pat.click("Keep waiting")
    expect bedtime_of(group, id).ending is none
    pat.click("Claim the win")
    pat.click("Claim it")
    wait(2s)
    for tab in tabs {
      expect tab.is_visible("Tod never came back. Pat wins!") and warnings_on(tab).is_empty()
    }
  })
}

test "nobody is told of a time for claiming until the duel is under way" {
  play(() => {
    group = trio()
    id = start_duel(group)
    offer(group.tod, id, [:cup])
    wait(168h)
    for player in group.players() {
      tab = player.open_tab("/duels/{id}")
      expect warnings_on(tab).is_empty() and exits_on(tab) == ["Call off"]
      tab.click("Duels")
      expect tab.count(css(".duel")) == 1 and warnings_on(tab).is_empty()
    }
  })
}

test "each ending names the right winner, and has its own picture" {
  play(() => {
    (verdict, headline, picture) = each(
      (Verdict.meltdown, "Meltdown! Both lose", "wailing."),
      (Verdict.asleep, "Fast asleep. Pat wins!", "fast asleep."),
      (Verdict.still_awake, "Still awake! Tod wins!", "bouncing with glee."),
    )
    group = trio()
    id = duel_that_ends(group, verdict)
    (tab, played) = (group.tod.open_tab("/duels/{id}"), bedtime_of(group, id))
    expect tab.has_text(css(".finale"), "{played.minutes()} minutes")
    last_treat = played.given[played.given.size - 1]
    expect verdict is :still_awake or tab.has_text(css(".finale"), "“{last_treat.title}”")
    expect tab.is_visible(headline) and picture_on(tab).ends_with(picture)
    expect not tab.is_visible("Send offer")
  })
}

test "the treats that came after the end are struck out" {
  play(() => {
    group = trio()
    id = start_duel(group)

    // No deal can end a duel within these eight.
    harmless: List<Treat> = [:cup, :drop, :glass, :bus, :cup, :drop, :glass, :boat]
    agreed = harmless + [Treat.twinkle, Treat.bunny, Treat.rocket, Treat.dragon]
    for bundle in agreed.chunks(4) { strike_deal(group, id, bedtime.Bundle.of(bundle) else never) }
    skipped = agreed[bedtime_of(group, id).given.size..].map(treat => Text(treat.title))
    expect skipped.size >= 2 and group.hana.open_tab("/duels/{id}").texts(css("del")) == skipped
  })
}

test "the forecasts warn of sleep and of a meltdown" {
  play(() => {
    group = trio()
    id = start_duel(group)

    // However they're dealt, the three stories take 15 minutes and cause 18 yawns.
    strike_deal(group, id, [:dragon, :rocket, :bunny])
    offer(group.pat, id, [:dragon, :rocket, :bunny])
    tod = group.tod.open_tab("/duels/{id}")
    expect tod.is_visible("38% chance of sleep by 36 yawns")

    // The three songs take 8 minutes and cause 13 yawns.
    strike_deal(group, id, [:bus, :boat, :twinkle])
    offer(group.pat, id, [:dragon, :rocket, :bunny])
    expect becomes_true(2s, () => tod.is_visible("Sure to be asleep by 49 yawns"))
    pat = group.pat.open_tab("/duels/{id}")
    expect pat.is_visible("A meltdown, unless they nod off first")
    expect picture_on(tod).ends_with("yawning.")
    expect picture_on(pat).ends_with("wide awake.")
  })
}

test "a counter-offer that's sent twice spends one veto, as all three see, even after a restart" {
  set_time_limit(2m)
  play(() => {
    group = trio()
    id = start_duel(group)
    offer(group.tod, id, [:drop])
    pat = group.pat.open_tab("/duels/{id}")
    expect vetoes_on(pat) == "Pat 3 vetoes Tod 3 vetoes"
    expect pat.is_visible("This counter-offer costs one veto. You'll have 2 left.")
    pick(pat, [:cup])
    pat.set_network(:lost_reply(1))
    pat.click("Send offer")
    wait(45s)
    group.tod.send(Server.moves.accept(id, 2))
    expect group.tod.open_tab("/duels/{id}").count(css(".cost")) == 0
    offer(group.tod, id, [:bunny])

    for _ in 0..2 {
      for person in group.everyone() {
        tab = person.open_tab("/duels/{id}")
        expect vetoes_on(tab) == "Pat 2 vetoes Tod 3 vetoes"
        expect score_on(tab) == ["1 of 10", "1"]
        tab.close()
      }

      kill()
      start([])
    }
  })
}

test "the screen warns of a last veto, and of an offer that can't be turned down" {
  play(() => {
    group = trio()
    id = start_duel(group)
    haggle(group, id, 5)
    (pat, tod) = (group.pat.open_tab("/duels/{id}"), group.tod.open_tab("/duels/{id}"))
    last = "This counter-offer costs one veto, and it's your last."
    binding = "They have no vetoes left, so your offer can't be turned down."
    expect pat.is_visible(last) and not pat.is_visible(binding)
    pick(pat, [:dragon, :rocket, :bunny, :bus])
    pat.click("Send offer")
    wait(2s)

    expect vetoes_on(tod) == "Pat No vetoes Tod 1 veto"
    expect tod.is_visible(last) and tod.is_visible(binding)
    expect tod.has_text(css(".tray"), "Pick one or two treats.")
    pick(tod, [:cup, :drop])
    expect tod.is_disabled(tile(:bus))
    tod.click("Send offer")
    wait(2s)

    expect pat.is_visible(
      "Your move. You have no vetoes left, so you can't counter. Accept, or give up."
    )
    expect Treat.all.all(it => pat.is_disabled(tile(it))) and not pat.is_visible("Send offer")
    expect exits_on(pat) == ["Give up"]
    pat.click("Accept")
    expect pat.is_visible(binding) and pat.count(css(".cost")) == 0

    group.hana.send(Server.moves.call_off(id))
    wait(2s)
    expect pat.is_visible("Called off") and pat.count(css(".vetoes")) == 0
  })
}

test "a tab in the background says when it's the player's move" {
  play(() => {
    group = trio()
    id = start_duel(group)
    pat = group.pat.open_tab("/duels/{id}")
    pat.hide()
    wait(5m)
    expect pat.title() == "Pat puts Tod to bed"
    offer(group.tod, id, [:cup])
    expect becomes_true(1m, () => pat.title() == "Your move · Pat puts Tod to bed")
  })
}

test "on a phone, the vetoes, the offer and Accept are on the first screen, and Send offer follows the picking" {
  play(() => {
    group = trio()
    id = start_duel(group)
    offer(group.tod, id, [:cup])
    offer(group.pat, id, [:dragon, :bus, :twinkle, :glass], longest_remark)
    tod = on_phone(group.tod, id)
    for target in [css("h1"), css(".vetoes"), css(".open-offer"), "Accept"] {
      expect is_in_view(tod, target)
    }

    expect not tod.overflows_horizontally(css("html"))

    for treat in [Treat.dragon, Treat.boat, Treat.drop] {
      tod.scroll_by(css(".turn"), 0.0, tod.bounding_box(tile(treat)).y - 550.0)
      wait(1s)
      tod.click(tile(treat))
      expect is_in_view(tod, "Send offer") and is_in_view(tod, tile(treat))
      expect is_in_view(tod, css(".cost"))
    }

    // The answer is brought into view too.
    tod.click("Send offer")
    wait(2s)
    expect not is_in_view(tod, css(".open-offer"))
    offer(group.pat, id, [:dragon, :bus, :twinkle, :glass], longest_remark)
    wait(2s)
    expect is_in_view(tod, css(".open-offer")) and is_in_view(tod, "Accept")
    expect not tod.bounding_box(css(".turn")).overlaps(tod.bounding_box(css(".open-offer")))
    expect is_in_view(tod, css(".vetoes"))
    expect not tod.bounding_box(css(".turn")).overlaps(tod.bounding_box(css(".vetoes")))
  })
}

test "on a phone, a warning leaves room for the vetoes, the offer and Accept" {
  play(() => {
    group = trio()
    id = start_duel(group)
    haggle(group, id, 5)
    offer(group.pat, id, [:dragon, :bus, :twinkle, :glass], longest_remark)
    wait(24h)
    tod = on_phone(group.tod, id)
    for target in [css(".claim-warning"), css(".vetoes"), css(".open-offer"), "Accept"] {
      expect is_in_view(tod, target)
    }
  })
}

test "the rematch's button, and then its link, are in the middle of their card" {
  play(() => {
    group = trio()
    id = start_duel(group)
    group.hana.send(Server.moves.call_off(id))
    hana = group.hana.open_tab("/duels/{id}")
    for label in ["Swap roles and play again", "Go to the rematch"] {
      wait(2s)
      (card, button) = (hana.bounding_box(css(".finale")), hana.bounding_box(label))
      expect (button.x + button.width / 2.0 - card.x - card.width / 2.0).abs() < 1.0
      expect button.width < card.width / 2.0
      _ = group.hana.send(Server.hosting.start(group.tod_id, group.pat_id))
    }
  })
}
