// Giving up a duel, and calling one off.
import tasks
import test_tabs { css }
import server/scenarios { becomes_true, kill, start, wait }
import ../share/bedtime { Ending }
import ../share/secrets { deal_next, sample }
import ./account { signed_in }
import ./duels
import ./helpers/duel_steps {
  bedtime_of, cant_call_off, chart_rows, hosted_by_pat, offer, start_duel, strike_deal, trio,
}
import ./helpers/screens { exits_on, picture_on, score_on, story_on }
import ./main { play }
import ./moves
import ./people
import ./scores

with scenarios

// ## On the server

test "once a duel is under way, only a host who doesn't play can call it off" {
  play(() => {
    group = trio()
    id = start_duel(group)
    strike_deal(group, id, [:cup, :bus, :bunny])
    for player in group.players() {
      expect player.send(Server.moves.call_off(id)) fails e and e.message == cant_call_off
    }

    expect group.hana.send(Server.moves.give_up(id)) fails e and e.kind is :forbidden
    group.hana.send(Server.moves.call_off(id))
    expect group.pat.send(Server.moves.give_up(id)) fails e and e.message == "This duel is over."
  })
}

test "until the parent has moved, nobody can give up, and any of the three can call it off" {
  play(() => {
    group = trio()
    id = start_duel(group)
    offer(group.tod, id, [:cup])
    for player in group.players() {
      expect player.send(Server.moves.give_up(id)) fails e and e.message.contains("made a move")
    }

    each(copy group.hana, copy group.pat, copy group.tod).send(Server.moves.call_off(id))
    expect bedtime_of(group, id).ending == some(:called_off)
    expect group.hana.send(Server.scores.recent()).standings.is_empty()
  })
}

test "a parent who hosts can't get another deal" {
  play(() => {
    group = trio()
    id = hosted_by_pat(group)
    dealt = group.pat.send(Server.duels.show(id)).seat
    expect group.pat.send(Server.moves.call_off(id)) fails e and e.message == cant_call_off
    expect group.pat.send(Server.moves.give_up(id)) fails e and e.message.contains("made a move")
    expect hosted_by_pat(group) == id and group.pat.send(Server.duels.show(id)).seat == dealt

    offer(group.tod, id, [:cup])
    offer(group.pat, id, [:bus])
    for player in group.players() {
      expect player.send(Server.moves.call_off(id)) fails e and e.message == cant_call_off
    }

    each(copy group.pat, copy group.tod).send(Server.moves.give_up(id))
  })
}

test "a player who has been kept waiting for 24 hours can call it off, and the other can't" {
  play(() => {
    group = trio()
    id = start_duel(group)
    offer(group.tod, id, [:cup])
    wait(11h)  // It's now 20:00 on Monday.
    offer(group.pat, id, [:bus])
    wait(23h + 59m)
    for player in group.players() {
      expect player.send(Server.moves.call_off(id)) fails e and e.message == cant_call_off
    }

    wait(1m)
    expect group.tod.send(Server.moves.call_off(id)) fails e and e.message == cant_call_off
    group.pat.send(Server.moves.call_off(id))
    scored = group.pat.send(Server.scores.recent())
    expect scored.standings.is_empty() and scored.past.map(it => it.ending) == [:called_off]
  })
}

test "if nobody has moved, a host who plays waits 24 hours from the start" {
  play(() => {
    group = trio()
    id = hosted_by_pat(group)
    wait(23h + 59m)
    expect group.pat.send(Server.moves.call_off(id)) fails e and e.message == cant_call_off
    wait(1m)
    group.pat.send(Server.moves.call_off(id))
  })
}

test "a player whose account is disabled is shut out of their duel, and the other can call it off a day later" {
  play(() => {
    group = trio()
    id = start_duel(group)
    offer(group.tod, id, [:cup])
    offer(group.pat, id, [:bus])
    signed_in("admin").send(Server.people.set_disabled(group.tod_id, true))
    expect group.tod.send(Server.duels.show(id)) fails e and e.kind is :signed_out
    for move in [
      Server.moves.propose(id, 2, [:cup], ""),
      Server.moves.accept(id, 2),
      Server.moves.call_off(id),
      Server.moves.give_up(id),
      Server.moves.claim_win(id),
    ] {
      expect group.tod.send(move) fails e and e.kind is :signed_out
    }

    wait(24h)
    group.pat.send(Server.moves.call_off(id))
  })
}

test "once a duel has been given up, nobody can call it off or claim it, however late it is" {
  play(() => {
    group = trio()
    id = start_duel(group)
    strike_deal(group, id, [:cup, :bus, :bunny])
    group.pat.send(Server.moves.give_up(id))
    wait(100h)
    for person in group.everyone() {
      for move in [Server.moves.call_off(id), Server.moves.claim_win(id)] {
        expect person.send(move) fails e and e.message == "This duel is over."
      }
    }
  })
}

test "of a deciding acceptance and two callings-off sent at once, just one ends the duel" {
  play(() => {
    group = trio()
    deal_next(sample(patience: 36, sleep_point: 32))
    id = start_duel(group)
    strike_deal(group, id, [:dragon, :boat])
    offer(group.pat, id, [:dragon, :boat])

    // Pat may call it off after a day, which is cheaper to simulate with the server stopped.
    kill()
    wait(24h)
    start([])
    moves = [
      group.tod.new_call(Server.moves.accept(id, 2)),
      group.pat.new_call(Server.moves.call_off(id)),
      group.hana.new_call(Server.moves.call_off(id)),
    ]

    simulate(only: [], () => {
      statuses = tasks.map_index(moves.size, i => moves[i].send().status())
      expect statuses.sorted() == [200, 400, 400]
      shown = group.hana.send(Server.duels.show(id))
      expect (shown.bedtime.ending, shown.bedtime.given.size, shown.called_off_by)
        == match statuses {
          [200, _, _] => (some(:decided(:asleep)), 4, none)
          [_, 200, _] => (some(:called_off), 2, some("Pat"))
          else => (some(:called_off), 2, some("Hana"))
        }
    })
  })
}

test "if the parent gives up just as the toddler accepts a tenth treat, only one takes effect" {
  play(() => {
    group = trio()
    deal_next(sample(patience: 36, sleep_point: 44))
    id = start_duel(group)
    for _ in 0..2 { strike_deal(group, id, [:cup, :drop, :twinkle, :bus]) }
    strike_deal(group, id, [:glass])
    offer(group.pat, id, [:rocket])
    moves = [
      group.pat.new_call(Server.moves.give_up(id)),
      group.tod.new_call(Server.moves.accept(id, 4)),
    ]

    simulate(only: [], () => {
      statuses = tasks.map_index(moves.size, i => moves[i].send().status())
      expect statuses.sorted() == [200, 400]
      (ending, points): (Ending, Int) = if statuses[0] == 200 {
        (:given_up(:parent), 9)
      } else {
        (:decided(:still_awake), 10)
      }

      expect bedtime_of(group, id).ending == ending
      chart = group.hana.send(Server.scores.recent()).standings
      expect chart_rows(chart) == ["Tod 1 0 {points} 1", "Pat 0 0 0 1"]
    })
  })
}

// ## On the page

test "a player calls a duel off, once they're sure, and the other is told who did" with test_tabs {
  play(() => {
    group = trio()
    id = start_duel(group)
    offer(group.tod, id, [:cup])
    (pat, tod) = (group.pat.open_tab("/duels/{id}"), group.tod.open_tab("/duels/{id}"))
    pat.click("Call off")
    pat.click("Keep playing")
    expect bedtime_of(group, id).ending is none
    pat.click("Call off")
    pat.click("Call it off")
    expect becomes_true(2s, () => tod.is_visible("Pat called it off."))
    expect story_on(tod) == ["Tod's offer · never answered"]
  })
}

test "a player gives up once they've been told the cost, and a rematch follows as usual"
    with test_tabs {
  play(() => {
    group = trio()
    id = start_duel(group)
    offer(group.tod, id, [:cup, :bus, :bunny])
    tabs = group.everyone().map(it => it.open_tab("/duels/{id}"))
    [hana, pat, _] = tabs else never
    expect tabs.map(exits_on) == [["Call off"], ["Call off"], ["Call off"]]
    pat.click("Accept")
    wait(2s)
    expect tabs.map(exits_on) == [["Call off"], ["Give up"], ["Give up"]]
    expect tabs.all(tab => tab.count(css(".no-exit")) == 0)

    pat.click("Give up")
    expect pat.is_visible("You lose and Tod wins, and it counts on the sticker chart.")
    pat.click("Keep playing")
    expect bedtime_of(group, id).ending is none
    pat.click("Give up")
    pat.click("Give up and lose")
    wait(2s)
    for tab in tabs {
      expect tab.is_visible("Pat gave up. Tod wins!") and exits_on(tab).is_empty()
      expect score_on(tab) == ["3 of 10", "8"] and tab.count(css(".no-exit")) == 0
    }

    hana.click("Swap roles and play again")
    expect hana.is_visible("Tod puts Pat to bed")
  })
}

test "a host who plays is told when they can leave, until the duel is under way" with test_tabs {
  play(() => {
    group = trio()
    id = hosted_by_pat(group)
    (pat, tod) = (group.pat.open_tab("/duels/{id}"), group.tod.open_tab("/duels/{id}"))
    expect exits_on(pat).is_empty() and exits_on(tod) == ["Call off"]
    expect pat.has_text(css(".no-exit"), "You can give up once you've both made a move.")
    expect pat.has_text(css(".no-exit"), "If you're still waiting on Mar 2, 2027, 9:00")

    offer(group.tod, id, [:cup])
    wait(2s)
    expect exits_on(pat).is_empty() and exits_on(tod) == ["Call off"]
    expect pat.has_text(css(".no-exit"), "if you're kept waiting for 24 hours.")

    offer(group.pat, id, [:bus])
    wait(2s)
    expect exits_on(pat) == ["Give up"] and exits_on(tod) == ["Give up"]
    expect pat.count(css(".no-exit")) == 0
  })
}

test "Call off appears after a day's wait, and is refused if the other has moved meanwhile"
    with test_tabs {
  play(() => {
    group = trio()
    id = start_duel(group)
    offer(group.tod, id, [:cup])
    offer(group.pat, id, [:bus])
    wait(23h + 59m)
    (pat, tod) = (group.pat.open_tab("/duels/{id}"), group.tod.open_tab("/duels/{id}"))
    wait(55s)
    expect exits_on(pat) == ["Give up"]
    wait(6s)
    expect exits_on(pat) == ["Call off", "Give up"] and exits_on(tod) == ["Give up"]

    pat.click("Call off")
    expect pat.is_visible("It ends for everyone, and nobody wins or loses.")
    pat.set_network(:late_request(1s))
    pat.click("Call it off")
    offer(group.tod, id, [:drop])
    expect becomes_true(
      5s,
      () => pat.is_visible("You can't call this duel off now, so it goes on."),
    )
    expect becomes_true(5s, () => exits_on(pat) == ["Give up"])
    expect bedtime_of(group, id).ending is none
  })
}

test "the toddler bounces with glee if the parent gives up, and not if it's left another way"
    with test_tabs {
  play(() => {
    group = trio()
    id = start_duel(group)
    strike_deal(group, id, [:cup, :bus, :bunny])
    offer(group.pat, id, [:drop])
    (leaver, move, mood) = each(
      (copy group.pat, Server.moves.give_up(id), "bouncing with glee"),
      (copy group.tod, Server.moves.give_up(id), "wide awake"),
      (copy group.hana, Server.moves.call_off(id), "wide awake"),
    )
    leaver.send(move)
    for person in group.everyone() {
      expect picture_on(person.open_tab("/duels/{id}")) == "At 8:08, the toddler is {mood}."
    }
  })
}

test "the question about calling off goes with its button, if the other moves meanwhile"
    with test_tabs {
  play(() => {
    group = trio()
    id = start_duel(group)
    offer(group.tod, id, [:cup])
    tod = group.tod.open_tab("/duels/{id}")
    tod.click("Call off")
    expect tod.is_visible("Call off this duel?")
    offer(group.pat, id, [:bus])
    wait(2s)
    expect tod.is_visible("This page changed before you could answer “Call off this duel?”")
    expect exits_on(tod) == ["Give up"] and bedtime_of(group, id).ending is none
  })
}
