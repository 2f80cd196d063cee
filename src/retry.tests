// Scenes in which a player tries a duel's ending again, against Teddy.
import test_tabs { BrowserTab, css }
import server/scenarios { TestClient, kill, start, wait }
import ../share/bedtime { Bundle }
import ../share/secrets { deal_next, sample }
import ../share/treats { Treat }
import ./account { sign_in_by_form, signed_in }
import ./helpers/duel_steps {
  given_up_by_pat, haggle, hosted_by_pat, offer, start_duel, strike_deal, trio,
}
import ./helpers/screens {
  again, gauge_on, offer_on, pick, play_to_end, score_on, story_on, tile, try_of, vetoes_on,
}
import ./main { play }
import ./moves
import ./people

with scenarios, test_tabs

// All that the duel's screen, the list of duels and the scores show this person.
fn records_of(person: TestClient, id: Str) -> List<Text> {
  tab = person.open_tab("/duels/{id}")
  var screens: List<Text> = [tab.screen()]
  for link in ["Duels", "Scores"] {
    tab.click(link)
    screens.push(tab.screen())
  }

  tab.close()
  screens
}

// Pat makes the last offer, and Tod accepts it. Returns what his screen said of it, and his try.
fn night_of(sleep_point: Int, deals: [Bundle], last_offer: Bundle) -> (Text, BrowserTab) {
  group = trio()
  deal_next(sample(patience: 36, sleep_point: sleep_point))
  id = start_duel(group)
  for deal in deals { strike_deal(group, id, deal) }
  offer(group.pat, id, last_offer)
  tod = group.tod.open_tab("/duels/{id}")
  expect tod.has_text(css(".secret"), "You'll nod off somewhere from 32 to 44 yawns.")
  said = sleep_on(tod, ".open-offer")
  tod.click("Accept")
  tod.click(again)
  (said, tod)
}

fn sleep_on(tab: BrowserTab, part: Str) -> Text { tab.texts(css("{part} .forecast span"))[2] }

fn sleep_after(tab: BrowserTab, counter_offer: [Treat]) -> Text {
  pick(tab, counter_offer)
  said = sleep_on(tab, ".tray")
  pick(tab, counter_offer)
  said
}

test "the toddler goes back to the offer that they countered, with the same yawns" {
  play(() => {
    group = trio()
    tod = group.tod.open_tab("/duels/{given_up_by_pat(group)}")
    shelves = tod.texts(css(".tile small"))
    tod.click(again)
    expect tod.is_visible("Teddy puts Tod to bed")
    expect tod.is_visible("You're the toddler. This is only practice.")
    expect tod.has_text(css(".origin"), "From Pat and Tod's duel.")
    expect score_on(tod) == ["3 of 10", "8"] and vetoes_on(tod) == "Teddy 3 vetoes Tod 3 vetoes"
    expect tod.texts(css(".tile small")) == shelves and tod.is_visible("9 yawns so far")
    expect offer_on(tod) == ["Teddy offers", "Last one", "The Long Dragon"]
    expect not tod.has_text(css(".board"), "Pat") and not tod.is_visible(again)
    tod.click("Accept")
    expect score_on(tod) == ["4 of 10", "14"]
  })
}

test "the parent goes back to making their offer, and the host has no try" {
  play(() => {
    group = trio()
    id = given_up_by_pat(group)
    pat = try_of(group.pat, id)
    expect pat.is_visible("Your move. Make an offer.") and score_on(pat) == ["3 of 10", "8"]
    expect pat.is_visible("22 of 30 minutes of patience left")
      and not pat.has_text(tile(:cup), "yawn")
    expect vetoes_on(pat) == "Pat 3 vetoes Teddy 3 vetoes"
    expect story_on(pat) == ["Teddy's offer · accepted"]
    hana = group.hana.open_tab("/duels/{id}")
    expect hana.is_visible("Pat gave up. Tod wins!") and not hana.is_visible(again)
  })
}

test "a meltdown can be had again, and then be headed off" {
  play(() => {
    group = trio()
    deal_next(sample(patience: 24, sleep_point: 40))
    id = start_duel(group)
    for _ in 0..2 { strike_deal(group, id, [:dragon, :rocket]) }
    strike_deal(group, id, [:twinkle])
    pat = try_of(group.pat, id)
    for _ in 0..3 {
      expect score_on(pat) == ["4 of 10", "22"]
        and offer_on(pat) == ["Teddy offers", "Twinkle, Twinkle"]
      pat.click("Accept")
      expect pat.is_visible("Meltdown! Both lose") and score_on(pat) == ["4 of 10", "24"]
      pat.click(again)
    }

    pick(pat, [:drop])
    pat.click("Send offer")
    expect score_on(pat) == ["4 of 10", "22"] and vetoes_on(pat) == "Pat 2 vetoes Teddy 3 vetoes"
    pat.back()
    expect pat.address() == "/duels/{id}"
  })
}

test "a try has the vetoes that were left, and their limits" {
  play(() => {
    group = trio()
    id = start_duel(group)
    haggle(group, id, 6)
    offer(group.tod, id, [:cup, :drop])
    group.pat.send(Server.moves.accept(id, 7))
    group.tod.send(Server.moves.give_up(id))

    pat = try_of(group.pat, id)
    expect offer_on(pat) == ["Teddy offers", "The Blue Cup", "One Tiny Sip"]
      and story_on(pat).size == 6
    expect vetoes_on(pat) == "Pat No vetoes Teddy No vetoes" and pat.is_enabled("Accept")
    expect Treat.all.all(it => pat.is_disabled(tile(it))) and not pat.is_visible("Give up")

    tod = try_of(group.tod, id)
    expect tod.is_visible("Teddy offers") and story_on(tod).size == 5
    expect vetoes_on(tod) == "Teddy No vetoes Tod 1 veto"
    pick(tod, [:cup, :drop])
    expect tod.is_disabled(tile(:bus))
  })
}

test "the button comes with a claim, and not in a duel that's going on or was called off" {
  play(() => {
    group = trio()
    id = start_duel(group)
    strike_deal(group, id, [:cup])
    wait(72h)
    (pat, tod) = (group.pat.open_tab("/duels/{id}"), group.tod.open_tab("/duels/{id}"))
    expect not pat.is_visible(again) and not tod.is_visible(again)
    group.tod.send(Server.moves.claim_win(id))
    wait(2s)
    for tab in [copy pat, copy tod] {
      tab.click(again)
      expect score_on(tab) == ["0 of 10", "0"] and story_on(tab).is_empty()
    }

    expect offer_on(tod).is_empty() and tod.is_visible("Your move. Make an offer.")
    expect offer_on(pat) == ["Teddy offers", "The Blue Cup"]

    other_id = start_duel(group)
    strike_deal(group, other_id, [:cup])
    group.hana.send(Server.moves.call_off(other_id))
    for tab in [pat, tod] {
      tab.visit("/duels/{other_id}")
      expect tab.is_visible("Called off") and not tab.is_visible(again)
    }
  })
}

test "playing a try to its end changes neither the real duel nor the scores" {
  set_time_limit(2m)
  play(() => {
    group = trio()
    id = given_up_by_pat(group)
    people = group.everyone()
    earlier = people.map(it => records_of(it, id))
    (pat, tod) = (try_of(group.pat, id), try_of(group.tod, id))
    play_to_end(pat, :parent)
    play_to_end(tod, :toddler)
    expect people.map(it => records_of(it, id)) == earlier
    for person in people {
      tab = person.open_tab("/duels/{id}")
      expect tab.is_visible("Pat gave up. Tod wins!") and score_on(tab) == ["3 of 10", "8"]
    }

    tod.click("Swap roles and play again")
    expect tod.is_visible("You're the parent. This is only practice.")
      and tod.count(css(".origin")) == 0
    expect score_on(tod) == ["0 of 10", "0"]
      and story_on(tod).is_empty()
      and offer_on(tod).is_empty()
    expect vetoes_on(tod) == "Tod 3 vetoes Teddy 3 vetoes"
    play_to_end(tod, :parent)
    expect not tod.is_visible(again)
  })
}

test "a host who played has a try, which replaces their practice until they start over" {
  play(() => {
    group = trio()
    id = hosted_by_pat(group)
    offer(group.tod, id, [:cup, :bus])
    group.pat.send(Server.moves.accept(id, 1))
    group.tod.send(Server.moves.give_up(id))
    kill()
    start([])

    // Teddy is still thinking about the offer when it's replaced.
    pat = group.pat.open_tab("/duels/{id}")
    pat.click("Practice")
    pat.click("Be the toddler")
    pick(pat, [:dragon])
    pat.click("Send offer")
    pat.back()
    pat.click(again)
    wait(5s)
    expect pat.is_visible("Pat puts Teddy to bed") and story_on(pat).is_empty()
    expect offer_on(pat) == ["Teddy offers", "The Blue Cup", "Wheels on the Bus"]

    pat.click("Start over")
    pat.click("Be the parent")
    expect offer_on(pat).is_empty() and pat.count(css(".origin")) == 0
  })
}

test "a try isn't left for the next person, after a sign-out in its tab or in another" {
  play(() => {
    group = trio()
    pat = try_of(group.pat, given_up_by_pat(group))
    (if each(true, false) { copy pat } else { group.pat.open_tab("/") }).click("Sign out")
    wait(5s)
    expect not pat.screen().contains("patience left")
    if pat.is_visible("Continue as a visitor") { pat.click("Continue as a visitor") }
    pat.click("Practice")
    expect pat.is_visible("Practice with Teddy")
  })
}

test "a try is hidden when the session ends, and from whoever signs in next" {
  play(() => {
    group = trio()
    pat = try_of(group.pat, given_up_by_pat(group))
    signed_in("admin").send(Server.people.set_disabled(group.pat_id, true))
    wait(1m)
    expect pat.is_visible("Practice with Teddy") and not pat.screen().contains("patience left")

    signing_in = if each(true, false) { copy pat } else { group.pat.open_tab("/rules") }
    signing_in.click("Join in")
    sign_in_by_form(signing_in, "Tod", "a-password")
    wait(1m)
    if pat.is_visible("Continue as a visitor") { pat.click("Continue as a visitor") }
    pat.click("Practice")
    expect pat.is_visible("Practice with Teddy") and not pat.screen().contains("patience left")
  })
}

test "a toddler who fell asleep is told the chances in their try, whenever sleep really came" {
  set_time_limit(2m)
  play(() => {
    (said, tod) = night_of(each(32, 33, 34), [[:dragon, :boat], [:dragon], [:cup]], [:cup, :boat])
    expect said == "23% chance of sleep by 34 yawns"
    expect sleep_on(tod, ".open-offer") == "Sure to be asleep by 34 yawns"
    expect tod.has_text(css(".secret"), "You'll nod off somewhere from 32 to 34 yawns.")
    expect sleep_after(tod, [:glass]) == "Still awake at 31 yawns"
    expect sleep_after(tod, [:bunny]) == "33% chance of sleep by 32 yawns"
    expect sleep_after(tod, [:boat]) == "67% chance of sleep by 33 yawns"
  })
}

test "a toddler who won is told the chances in their try" {
  play(() => {
    deals: List<Bundle> = [[:dragon, :boat, :cup], [:cup, :bus], [:bus, :twinkle, :drop]]
    (said, tod) = night_of(43, deals, [:twinkle, :glass])
    expect said == "54% chance of sleep by 38 yawns"
    expect sleep_on(tod, ".open-offer") == "Still awake at 38 yawns"
    expect tod.has_text(css(".secret"), "You'll nod off somewhere from 39 to 44 yawns.")
    expect sleep_after(tod, [:dragon, :drop]) == "50% chance of sleep by 41 yawns"
  })
}

test "a try gives the sleep point if only one fits, and the parent's try keeps the whole range" {
  play(() => {
    // These make 33 yawns, and then the cup makes 34.
    group = trio()
    deal_next(sample(patience: 36, sleep_point: 34))
    id = start_duel(group)
    strike_deal(group, id, [:dragon, :boat, :cup])
    strike_deal(group, id, [:dragon, :boat, :cup])
    tod = try_of(group.tod, id)
    expect tod.has_text(css(".secret"), "You'll nod off at 34 yawns.")
    expect gauge_on(tod, "filled") == "width: 50%;"
    pat = try_of(group.pat, id)
    expect pat.has_text(css(".secret"), "They'll nod off somewhere from 32 to 44 yawns")

    tod.click("Start over")
    tod.click("Be the toddler")
    expect tod.has_text(css(".secret"), "You'll nod off somewhere from 32 to 44 yawns.")
  })
}

test "a chance of sleep counts only the yawns, even for the offer that ended in a meltdown" {
  play(() => {
    group = trio()
    deal_next(sample(patience: 24, sleep_point: 40))
    id = start_duel(group)
    for _ in 0..2 { strike_deal(group, id, [:dragon, :boat]) }
    offer(group.tod, id, [:cup])
    offer(group.pat, id, [:bunny, :glass, :twinkle])
    tod = group.tod.open_tab("/duels/{id}")

    // The first time is in the real duel, and the second in his try.
    for range in ["32 to 44", "39 to 44"] {
      expect tod.has_text(css(".secret"), "You'll nod off somewhere from {range} yawns.")
      expect sleep_on(tod, ".open-offer") == "Sure to be asleep by 47 yawns"
      tod.click("Accept")
      expect tod.is_visible("Meltdown! Both lose") and score_on(tod) == ["5 of 10", "24"]
      expect tod.texts(css("del")) == ["Twinkle, Twinkle"]
      tod.click(again)
    }
  })
}

test "a toddler who gave up is told the range and the chances in their try, and its gauge agrees" {
  play(() => {
    group = trio()
    deal_next(sample(patience: 36, sleep_point: 44))
    id = start_duel(group)
    strike_deal(group, id, [:dragon, :boat])
    strike_deal(group, id, [:dragon, :boat, :drop])
    offer(group.tod, id, [:cup])
    offer(group.pat, id, [:twinkle])
    group.tod.send(Server.moves.give_up(id))

    tod = try_of(group.tod, id)
    expect tod.is_visible("35 yawns so far")
    expect tod.has_text(css(".secret"), "You'll nod off somewhere from 36 to 44 yawns.")
    expect gauge_on(tod, "filled") == "width: 79%;" and gauge_on(tod, "risky") == "width: 18%;"
    expect sleep_after(tod, [:twinkle]) == "44% chance of sleep by 39 yawns"
  })
}
