// How treats end a duel, and what its screen then shows.
import random
import test_tabs { css }
import server/scenarios { wait }
import ../share/bedtime { Bundle, Ending }
import ../share/secrets { Verdict, deal_next, sample }
import ../share/treats { Treat, minutes_for }
import ./duels
import ./helpers/duel_steps {
  bedtime_of, duel_that_ends, given_up_by_pat, play_out, start_duel, strike_deal, trio,
}
import ./helpers/screens { picture_on }
import ./main { play }

with scenarios

// ## On the server

test "the server judges a duel by the numbers that it showed the players" {
  play(() => {
    group = trio()
    var rng = random.new(1), endings = Set<Ending?>()
    for _ in 0..20 {
      id = start_duel(group)
      :parent(patience) = group.pat.send(Server.duels.show(id)).seat else never
      :toddler(drowsiness) = group.tod.send(Server.duels.show(id)).seat else never
      play_out(group, id, rng.sample(Treat.all, 5))

      played = bedtime_of(group, id)
      yawns = drowsiness.after(played.given)
      match played.ending {
        some(:decided(:meltdown)) => expect played.minutes() >= patience
        some(:decided(:asleep)) => expect played.minutes() < patience and yawns >= 32
        else => expect played.minutes() < patience and yawns < 44 and played.points() == 10
      }

      all_but_last = played.given[..played.given.size - 1]
      expect minutes_for(all_but_last) < patience and drowsiness.after(all_but_last) < 44
      endings.add(played.ending)
    }

    expect endings.size == 3
  })
}

test "a duel ends at the very minute or yawn that was dealt" {
  // Minutes so far: 6, 12, 15, 20, 22, 23, 24, 27, 30, 32
  // Yawns so far:   9, 18, 25, 28, 32, 33, 34, 36, 38, 43
  bundles: List<Bundle> = [
    [:dragon],
    [:dragon, :boat],
    [:rocket, :twinkle, :cup],
    [:cup, :bus],
    [:bus, :glass, :drop],
  ]

  (patience, sleep_point, count, verdict) = each(
    (36, 32, 5, Verdict.asleep),
    (36, 33, 6, Verdict.asleep),
    (24, 34, 7, Verdict.meltdown),
    (25, 34, 7, Verdict.asleep),
    (32, 44, 10, Verdict.meltdown),
    (33, 43, 10, Verdict.asleep),
    (33, 44, 10, Verdict.still_awake),
  )

  play(() => {
    group = trio()
    deal_next(sample(patience, sleep_point))
    id = start_duel(group)
    for bundle in bundles {
      if bedtime_of(group, id).ending is none { strike_deal(group, id, bundle) }
    }

    played = bedtime_of(group, id)
    expect (played.given.size, played.ending) == (count, some(:decided(verdict)))
  })
}

// ## On the page

test "each ending names the right winner, and has its own picture" with test_tabs {
  play(() => {
    (verdict, headline, picture) = each(
      (Verdict.meltdown, "Meltdown! Both lose", "wailing."),
      (Verdict.asleep, "Fast asleep. Pat wins!", "fast asleep."),
      (Verdict.still_awake, "Still awake! Tod wins!", "bouncing with glee."),
    )
    group = trio()
    id = duel_that_ends(group, verdict)
    (tab, played) = (group.tod.open_tab("/duels/{id}"), bedtime_of(group, id))
    expect tab.has_text(css(".finale"), "{played.minutes()} minutes")
    last_treat = played.given[played.given.size - 1]
    expect verdict is :still_awake or tab.has_text(css(".finale"), "“{last_treat.title}”")
    expect tab.is_visible(headline) and picture_on(tab).ends_with(picture)
    expect not tab.is_visible("Send offer")
  })
}

test "the treats that came after the end are struck out" with test_tabs {
  play(() => {
    group = trio()
    id = start_duel(group)

    // No deal can end a duel within these eight.
    harmless: List<Treat> = [:cup, :drop, :glass, :bus, :cup, :drop, :glass, :boat]
    agreed = harmless + [Treat.twinkle, Treat.bunny, Treat.rocket, Treat.dragon]
    for bundle in agreed.chunks(4) { strike_deal(group, id, bedtime.Bundle.of(bundle) else never) }
    skipped = agreed[bedtime_of(group, id).given.size..].map(treat => Text(treat.title))
    expect skipped.size >= 2 and group.hana.open_tab("/duels/{id}").texts(css("del")) == skipped
  })
}

test "a duel is played to its end, and the host's rematch swaps the roles" with test_tabs {
  play(() => {
    group = trio()
    id = start_duel(group)
    play_out(group, id, [:dragon, :rocket, :bunny, :bus, :boat])
    (pat, hana) = (group.pat.open_tab("/duels/{id}"), group.hana.open_tab("/duels/{id}"))
    expect pat.texts(css(".finale li")) == bedtime_of(group, id).given.map(it => Text(it.title))
    for button in ["Send offer", "Accept", "Call off", "Give up", "Swap roles and play again"] {
      expect not pat.is_visible(button)
    }

    hana.click("Swap roles and play again")
    wait(2s)
    pat.click("Go to the rematch")
    expect pat.address() == hana.address() and pat.title() == "Your move · Tod puts Pat to bed"
  })
}

test "only someone who is friends with both players is offered a rematch" with test_tabs {
  play(() => {
    group = trio()
    id = given_up_by_pat(group)
    (tod, hana) = (group.tod.open_tab("/duels/{id}"), group.hana.open_tab("/duels/{id}"))
    expect not tod.is_visible("Swap roles and play again")
    expect tod.is_visible("For a rematch, ask someone who is friends with both players.")
    expect hana.is_visible("Swap roles and play again")
    expect hana.texts(css(".secret h2")) == ["You're listening at the door"]
  })
}
