import json
import random
import tasks
import server/saved_state
import server/scenarios { TestClient, kill, start, wait }
import ../share/bedtime { Bedtime, Ending, Side }
import ../share/secrets { Drowsiness, Secrets, Verdict, deal_next, sample }
import ../share/treats { Treat, minutes_for }
import ./account { joined, signed_in }
import ./duels
import ./helpers/duel_steps {
  Trio, bedtime_of, haggle, hosted_by_pat, left_with_tod, offer, play_out, start_duel, strike_deal,
  trio,
}
import ./main { play }
import ./people
import ./scores
import ./state { empty_state, put_duel }

with scenarios

test "the server judges a duel by the numbers that it showed the players" {
  play(() => {
    group = trio()
    var rng = random.new(1), endings = Set<Ending?>()
    for _ in 0..20 {
      id = start_duel(group)
      :parent(patience) = group.pat.send(Server.duels.show(id)).seat else never
      :toddler(drowsiness) = group.tod.send(Server.duels.show(id)).seat else never
      play_out(group, id, rng.sample(Treat.all, 5))

      played = bedtime_of(group, id)
      yawns = drowsiness.after(played.given)
      match played.ending {
        some(:decided(:meltdown)) => expect played.minutes() >= patience
        some(:decided(:asleep)) => expect played.minutes() < patience and yawns >= 32
        else => expect played.minutes() < patience and yawns < 44 and played.points() == 10
      }

      all_but_last = played.given[..played.given.size - 1]
      expect minutes_for(all_but_last) < patience and drowsiness.after(all_but_last) < 44
      endings.add(played.ending)
    }

    expect endings.size == 3
  })
}

test "a duel ends at the very minute or yawn that was dealt" {
  // Minutes so far: 6, 12, 15, 20, 22, 23, 24, 27, 30, 32
  // Yawns so far:   9, 18, 25, 28, 32, 33, 34, 36, 38, 43
  bundles: List<Bundle> = [
    [:dragon],
    [:dragon, :boat],
    [:rocket, :twinkle, :cup],
    [:cup, :bus],
    [:bus, :glass, :drop],
  ]

  (patience, sleep_point, count, verdict) = each(
    (36, 32, 5, Verdict.asleep),
    (36, 33, 6, Verdict.asleep),
    (24, 34, 7, Verdict.meltdown),
    (25, 34, 7, Verdict.asleep),
    (32, 44, 10, Verdict.meltdown),
    (33, 43, 10, Verdict.asleep),
    (33, 44, 10, Verdict.still_awake),
  )

  play(() => {
    group = trio()
    deal_next(sample(patience, sleep_point))
    id = start_duel(group)
    for bundle in bundles {
      if bedtime_of(group, id).ending is none { strike_deal(group, id, bundle) }
    }

    played = bedtime_of(group, id)
    expect (played.given.size, played.ending) == (count, some(:decided(verdict)))
  })
}

test "a countered offer can't be accepted, and nor can one's own" {
  play(() => {
    group = trio()
    id = start_duel(group)
    offer(group.tod, id, [:cup])
    offer(group.pat, id, [:dragon])
    offer(group.tod, id, [:bus, :drop])
    expect group.pat.send(Server.moves.accept(id, 1)) fails e
      and e.message == "That isn't the latest offer, so it can't be accepted."
    expect group.tod.send(Server.moves.accept(id, 3)) fails e and e.message.contains("your turn")
    expect offer(group.tod, id, [:cup]) fails e and e.message.contains("your turn")
    group.pat.send(Server.moves.accept(id, 3))
    expect bedtime_of(group, id).given == [:bus, :drop]
  })
}

test "an offer from a screen that's out of date is refused" {
  play(() => {
    group = trio()
    id = start_duel(group)
    strike_deal(group, id, [:cup])
    expect group.pat.send(Server.moves.propose(id, 1, [:bus], "")) fails e
      and e.message.contains("has moved on")
  })
}

test "a bundle of no treats or five, or a remark of 81 characters, is refused" {
  play(() => {
    group = trio()
    id = start_duel(group)
    (count, length, is_valid) = each((0, 0, false), (5, 0, false), (1, 81, false), (4, 80, true))
    body = json.fill(
      `{"id": ?, "moves_seen": 0, "treats": ?, "remark": ?}`,
      id,
      Treat.all[..count].map(treat => Text(treat.name)),
      "é".repeat(length),
    )

    expect group.tod.post("/_calls/moves/propose", body).status()
      == if is_valid { 200 } else { 400 }
    expect bedtime_of(group, id).offers.size == if is_valid { 1 } else { 0 }
  })
}

test "the host can't move, and a stranger can't even call it off" {
  play(() => {
    (group, mal) = (trio(), joined("Mal"))
    id = start_duel(group)
    offer(group.tod, id, [:cup])
    for move in [
      Server.moves.accept(id, 1),
      Server.moves.propose(id, 1, [:bus], ""),
      Server.moves.give_up(id),
    ] {
      expect group.hana.send(move) fails e and e.kind is :forbidden
      expect mal.send(move) fails e and e.kind is :not_found
    }

    expect mal.send(Server.moves.call_off(id)) fails e and e.kind is :not_found
    expect mal.send(Server.moves.claim_win(id)) fails e and e.kind is :not_found
    group.hana.send(Server.moves.call_off(id))
    expect group.pat.send(Server.moves.accept(id, 1)) fails e and e.message == "This duel is over."
  })
}

test "of an acceptance, a second one and a counter-offer sent at once, just one counts" {
  play(() => {
    group = trio()
    id = start_duel(group)
    offer(group.tod, id, [:cup])
    accepting = Server.moves.accept(id, 1)
    moves = [copy accepting, Server.moves.propose(id, 1, [:bus], ""), accepting]
    simulate(only: [], () => {
      replies = tasks.map_index(moves.size, i => group.pat.post_call(moves[i]))
      expect replies.count(reply => reply.status() == 200) == 1
      after = bedtime_of(group, id)
      expected = if replies[1].status() == 200 { (2, 0) } else { (1, 1) }
      expect (after.offers.size, after.given.size) == expected
    })
  })
}

test "of a deciding acceptance and two callings-off sent at once, just one ends the duel" {
  play(() => {
    group = trio()
    deal_next(sample(patience: 36, sleep_point: 32))
    id = start_duel(group)
    strike_deal(group, id, [:dragon, :boat])
    offer(group.pat, id, [:dragon, :boat])

    // Pat may call it off after a day, which is cheaper to simulate with the server stopped.
    kill()
    wait(24h)
    start([])
    moves = [
      group.tod.new_call(Server.moves.accept(id, 2)),
      group.pat.new_call(Server.moves.call_off(id)),
      group.hana.new_call(Server.moves.call_off(id)),
    ]

    simulate(only: [], () => {
      statuses = tasks.map_index(moves.size, i => moves[i].send().status())
      expect statuses.sorted() == [200, 400, 400]
      shown = group.hana.send(Server.duels.show(id))
      expect (shown.bedtime.ending, shown.bedtime.given.size, shown.called_off_by)
        == match statuses {
          [200, _, _] => (some(:decided(:asleep)), 4, none)
          [_, 200, _] => (some(:called_off), 2, some("Pat"))
          else => (some(:called_off), 2, some("Hana"))
        }
    })
  })
}

test "if the parent gives up just as the toddler accepts a tenth treat, only one takes effect" {
  play(() => {
    group = trio()
    deal_next(sample(patience: 36, sleep_point: 44))
    id = start_duel(group)
    for _ in 0..2 { strike_deal(group, id, [:cup, :drop, :twinkle, :bus]) }
    strike_deal(group, id, [:glass])
    offer(group.pat, id, [:rocket])
    moves = [
      group.pat.new_call(Server.moves.give_up(id)),
      group.tod.new_call(Server.moves.accept(id, 4)),
    ]

    simulate(only: [], () => {
      statuses = tasks.map_index(moves.size, i => moves[i].send().status())
      expect statuses.sorted() == [200, 400]
      (ending, points): (Ending, Int) = if statuses[0] == 200 {
        (:given_up(:parent), 9)
      } else {
        (:decided(:still_awake), 10)
      }

      expect bedtime_of(group, id).ending == ending
      chart = group.hana.send(Server.scores.recent()).standings
      expect chart.map(it => "{it.player.name} {it.wins} {it.meltdowns} {it.points} {it.played}")
        == ["Tod 1 0 {points} 1", "Pat 0 0 0 1"]
    })
  })
}

test "a bundle is given once, even if the server crashes or its disk fails" {
  play(() => {
    group = trio()
    id = start_duel(group)
    offer(group.tod, id, [:cup, :bus])
    same_call = group.pat.with_header("idempotency-key", "accepting")
    _ = simulate(() => same_call.post_call(Server.moves.accept(id, 1)))
    same_call.send(Server.moves.accept(id, 1))
    expect bedtime_of(group, id).given == [:cup, :bus]
  })
}

test "a duel goes on with the same secrets after a restart and a day's break" {
  play(() => {
    group = trio()
    id = start_duel(group)
    offer(group.tod, id, [:cup])
    players = group.players()
    before = players.map(player => player.send(Server.duels.show(id)))
    kill()
    wait(24h)
    start([])
    expect players.map(player => player.send(Server.duels.show(id))) == before
    group.pat.send(Server.moves.accept(id, 1))
  })
}

test "a player whose account is disabled is shut out of their duel, and the other can call it off a day later" {
  play(() => {
    group = trio()
    id = start_duel(group)
    offer(group.tod, id, [:cup])
    offer(group.pat, id, [:bus])
    signed_in("admin").send(Server.people.set_disabled(group.tod_id, true))
    expect group.tod.send(Server.duels.show(id)) fails e and e.kind is :signed_out
    for move in [
      Server.moves.propose(id, 2, [:cup], ""),
      Server.moves.accept(id, 2),
      Server.moves.call_off(id),
      Server.moves.give_up(id),
      Server.moves.claim_win(id),
    ] {
      expect group.tod.send(move) fails e and e.kind is :signed_out
    }

    wait(24h)
    group.pat.send(Server.moves.call_off(id))
  })
}

const cant_call_off = "You can't call this duel off now, so it goes on."

test "once a duel is under way, only a host who doesn't play can call it off" {
  play(() => {
    group = trio()
    id = start_duel(group)
    strike_deal(group, id, [:cup, :bus, :bunny])
    for player in group.players() {
      expect player.send(Server.moves.call_off(id)) fails e and e.message == cant_call_off
    }

    expect group.hana.send(Server.moves.give_up(id)) fails e and e.kind is :forbidden
    group.hana.send(Server.moves.call_off(id))
    expect group.pat.send(Server.moves.give_up(id)) fails e and e.message == "This duel is over."
  })
}

test "until the parent has moved, nobody can give up, and any of the three can call it off" {
  play(() => {
    group = trio()
    id = start_duel(group)
    offer(group.tod, id, [:cup])
    for player in group.players() {
      expect player.send(Server.moves.give_up(id)) fails e and e.message.contains("made a move")
    }

    each(copy group.hana, copy group.pat, copy group.tod).send(Server.moves.call_off(id))
    expect bedtime_of(group, id).ending == some(:called_off)
    expect group.hana.send(Server.scores.recent()).standings.is_empty()
  })
}

test "a parent who hosts can't get another deal" {
  play(() => {
    group = trio()
    id = hosted_by_pat(group)
    dealt = group.pat.send(Server.duels.show(id)).seat
    expect group.pat.send(Server.moves.call_off(id)) fails e and e.message == cant_call_off
    expect group.pat.send(Server.moves.give_up(id)) fails e and e.message.contains("made a move")
    expect hosted_by_pat(group) == id and group.pat.send(Server.duels.show(id)).seat == dealt

    offer(group.tod, id, [:cup])
    offer(group.pat, id, [:bus])
    for player in group.players() {
      expect player.send(Server.moves.call_off(id)) fails e and e.message == cant_call_off
    }

    each(copy group.pat, copy group.tod).send(Server.moves.give_up(id))
  })
}

test "a player who has been kept waiting for 24 hours can call it off, and the other can't" {
  play(() => {
    group = trio()
    id = start_duel(group)
    offer(group.tod, id, [:cup])
    wait(11h)  // It's now 20:00 on Monday.
    offer(group.pat, id, [:bus])
    wait(23h + 59m)
    for player in group.players() {
      expect player.send(Server.moves.call_off(id)) fails e and e.message == cant_call_off
    }

    wait(1m)
    expect group.tod.send(Server.moves.call_off(id)) fails e and e.message == cant_call_off
    group.pat.send(Server.moves.call_off(id))
    scored = group.pat.send(Server.scores.recent())
    expect scored.standings.is_empty() and scored.past.map(it => it.ending) == [:called_off]
  })
}

test "if nobody has moved, a host who plays waits 24 hours from the start" {
  play(() => {
    group = trio()
    id = hosted_by_pat(group)
    wait(23h + 59m)
    expect group.pat.send(Server.moves.call_off(id)) fails e and e.message == cant_call_off
    wait(1m)
    group.pat.send(Server.moves.call_off(id))
  })
}

// Tod's, and then Pat's.
fn vetoes(group: Trio, id: Str) -> List<Int> {
  Side.all.map(side => bedtime_of(group, id).vetoes_left(side))
}

const no_veto = "You have no vetoes left, so you can't make a counter-offer."
const too_many = "They have no vetoes left, so you can offer only one or two treats."

test "once the vetoes are spent, an offer has one or two treats and can't be countered" {
  play(() => {
    group = trio()
    id = start_duel(group)
    haggle(group, id, 5)
    offer(group.pat, id, [:dragon, :rocket, :bunny, :bus])
    expect offer(group.tod, id, [:cup, :drop, :bus]) fails e and e.message == too_many
    expect vetoes(group, id) == [1, 0]
    offer(group.tod, id, [:cup, :drop])
    expect offer(group.pat, id, [:bus]) fails e and e.message == no_veto

    group.pat.send(Server.moves.accept(id, 7))
    expect (bedtime_of(group, id).points(), bedtime_of(group, id).minutes()) == (2, 2)
    expect offer(group.pat, id, [:bus, :boat, :glass]) fails e and e.message == too_many
    offer(group.pat, id, [:bus, :boat])
    expect vetoes(group, id) == [0, 0]
  })
}

test "the size of an offer goes by the vetoes of the player who gets it" {
  play(() => {
    group = trio()
    id = start_duel(group)
    for sip in [Treat.cup, :cup, :drop] {
      offer(group.tod, id, [:bunny])
      strike_deal(group, id, [sip])
    }

    expect vetoes(group, id) == [3, 0]
    expect offer(group.tod, id, [:drop, :bus, :boat]) fails e and e.message == too_many
    strike_deal(group, id, [:drop])
    offer(group.pat, id, [:dragon, :rocket, :bunny, :bus])
    expect offer(group.tod, id, [:bus, :boat, :glass]) fails e and e.message == too_many
    offer(group.tod, id, each([:bus], [:bus, :boat]))
    expect vetoes(group, id) == [2, 0]
  })
}

test "the longest duel ends on its sixteenth offer" {
  play(() => {
    group = trio()
    drowsiness = Drowsiness { yawns: [9, 3, 6, 4, 7, 2, 5, 3, 1] }
    deal_next(Secrets { drowsiness, patience: 24, sleep_point: 32 })
    id = start_duel(group)
    haggle(group, id, 6)
    play_out(group, id, [:drop, :cup, :glass, :twinkle, :bus])
    played = bedtime_of(group, id)
    expect (played.offers.size, played.points(), played.minutes()) == (16, 10, 18)
    expect played.ending == some(:decided(:still_awake))
  })
}

test "nothing is accepted for a parent who has no veto, who may give up instead" {
  play(() => {
    group = trio()
    deal_next(sample(patience: 24, sleep_point: 44))
    id = start_duel(group)
    haggle(group, id, 4)
    strike_deal(group, id, [:dragon, :rocket, :bunny])
    strike_deal(group, id, [:rocket, :glass])
    offer(group.tod, id, [:cup])
    offer(group.pat, id, [:drop])
    offer(group.tod, id, [:twinkle])
    wait(100h)
    waiting = bedtime_of(group, id)
    expect (waiting.minutes(), waiting.ending, waiting.vetoes_left(:parent)) == (22, none, 0)

    (move, ending, minutes) = each(
      (Server.moves.accept(id, 9), Ending.decided(:meltdown), 24),
      (Server.moves.give_up(id), Ending.given_up(:parent), 22),
    )
    group.pat.send(move)
    expect bedtime_of(group, id).ending == ending and bedtime_of(group, id).minutes() == minutes
  })
}

test "a duel that was saved with 60 offers goes on, with no vetoes and no calling off" {
  var offers = List.filled(60, Offer { treats: [:cup], remark: "" }), db = empty_state()
  offers[59].is_accepted = true
  put_duel(edit db, "old", "hana", "pat", "tod")
  _ = db.duels.update("old", duel => { duel.bedtime = Bedtime { offers, given: [:cup] } })

  var tod = saved_state.fake_tx("tod", Moment.epoch() + 1h)
  var pat = saved_state.fake_tx("pat", Moment.epoch() + 1h)
  expect call_off(edit db, edit tod, "old") fails calls.CallError(e) and e.message == cant_call_off
  expect call_off(edit db, edit pat, "old") fails calls.CallError(e) and e.message == cant_call_off
  expect propose(edit db, edit tod, "old", 61, [:cup, :bus, :drop], "") fails calls.CallError(e)
    and e.message == too_many
  propose(edit db, edit tod, "old", 61, [:cup, :bus], "")
  expect propose(edit db, edit pat, "old", 62, [:drop], "") fails calls.CallError(e)
    and e.message == no_veto
  if each(true, false) {
    accept(edit db, edit pat, "old", 61)
    expect db.duels.get("old")?.bedtime.points() == 3
  } else {
    give_up(edit db, edit pat, "old")
  }
}

const cant_claim = "You can't claim the win now, so the duel goes on."

test "only the waiting player can claim the win, and only after 72 hours" {
  play(() => {
    group = trio()
    id = left_with_tod(group)
    claiming = Server.moves.claim_win(id)
    wait(71h + 59m)
    expect group.pat.send(claiming) fails e and e.message == cant_claim
    wait(1m)
    for other in [copy group.tod, copy group.hana] {
      expect other.send(claiming) fails e and e.message == cant_claim
    }

    waiting = bedtime_of(group, id)
    expect waiting.ending is none
    group.pat.send(claiming)
    expect bedtime_of(group, id) == Bedtime { ..waiting, ending: some(:abandoned(:toddler)) }
    expect group.tod.send(Server.moves.accept(id, 2)) fails e and e.message == "This duel is over."
  })
}

test "until the win is claimed, the late player can move or give up, and the other can call off" {
  play(() => {
    group = trio()
    id = left_with_tod(group)
    wait(100h)
    goes_on: Ending? = none
    (player, move, ending) = each(
      (copy group.tod, Server.moves.accept(id, 2), goes_on),
      (copy group.tod, Server.moves.propose(id, 3, [:boat], ""), goes_on),
      (copy group.tod, Server.moves.give_up(id), some(Ending.given_up(:toddler))),
      (copy group.pat, Server.moves.call_off(id), some(Ending.called_off)),
    )
    player.send(move)
    for claimant in group.players() {
      expect claimant.send(Server.moves.claim_win(id)) fails e and e.kind is :invalid
    }

    expect bedtime_of(group, id).ending == ending
  })
}

test "if the late player counters just as the other claims the win, only one takes effect" {
  play(() => {
    group = trio()
    id = left_with_tod(group)
    kill()
    wait(96h)
    start([])
    moves = [
      group.pat.new_call(Server.moves.claim_win(id)),
      group.tod.new_call(Server.moves.propose(id, 3, [:boat], "")),
    ]

    simulate(only: [], () => {
      statuses = tasks.map_index(moves.size, i => moves[i].send().status())
      expect statuses.sorted() == [200, 400]
      after = bedtime_of(group, id)
      expect (after.ending, after.offers.size, after.vetoes_left(:toddler))
        == if statuses[0] == 200 { (some(:abandoned(:toddler)), 2, 3) } else { (none, 3, 2) }
    })
  })
}

test "no win is claimed from a parent who has never moved, and their acceptance starts the wait" {
  play(() => {
    group = trio()
    id = start_duel(group)
    offer(group.tod, id, [:cup])
    claiming = Server.moves.claim_win(id)
    wait(168h)
    expect group.tod.send(claiming) fails e and e.message.contains("made a move")
    expect group.tod.send(Server.duels.exits(id)).may_call_off

    group.pat.send(Server.moves.accept(id, 1))
    wait(71h + 59m)
    expect group.tod.send(claiming) fails e and e.message == cant_claim
    wait(1m)
    group.tod.send(claiming)
    expect bedtime_of(group, id).ending == some(:abandoned(:parent))
  })
}

test "the win is claimed from a disabled player as from any other" {
  play(() => {
    group = trio()
    id = left_with_tod(group)
    signed_in("admin").send(Server.people.set_disabled(group.tod_id, true))
    wait(71h + 59m)
    expect group.pat.send(Server.moves.claim_win(id)) fails e and e.message == cant_claim
    wait(1m)
    group.pat.send(Server.moves.claim_win(id))
  })
}
