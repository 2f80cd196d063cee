// Vetoes, and the offers that can't be turned down.
import calls
import test_tabs { css }
import server/saved_state
import server/scenarios { kill, start, wait }
import ../share/bedtime { Bedtime, Ending, Offer, Side }
import ../share/secrets { Drowsiness, Secrets, deal_next, sample }
import ../share/treats { Treat }
import ./helpers/duel_steps {
  Trio, bedtime_of, cant_call_off, haggle, offer, play_out, start_duel, strike_deal, trio,
}
import ./helpers/screens { exits_on, pick, score_on, tile, vetoes_on }
import ./main { play }
import ./moves
import ./state { empty_state, put_duel }

with scenarios

const no_veto = "You have no vetoes left, so you can't make a counter-offer."
const too_many = "They have no vetoes left, so you can offer only one or two treats."

// Tod's, and then Pat's.
fn vetoes(group: Trio, id: Str) -> List<Int> {
  Side.all.map(side => bedtime_of(group, id).vetoes_left(side))
}

// ## On the server

test "once the vetoes are spent, an offer has one or two treats and can't be countered" {
  play(() => {
    group = trio()
    id = start_duel(group)
    haggle(group, id, 5)
    offer(group.pat, id, [:dragon, :rocket, :bunny, :bus])
    expect offer(group.tod, id, [:cup, :drop, :bus]) fails e and e.message == too_many
    expect vetoes(group, id) == [1, 0]
    offer(group.tod, id, [:cup, :drop])
    expect offer(group.pat, id, [:bus]) fails e and e.message == no_veto

    group.pat.send(Server.moves.accept(id, 7))
    expect (bedtime_of(group, id).points(), bedtime_of(group, id).minutes()) == (2, 2)
    expect offer(group.pat, id, [:bus, :boat, :glass]) fails e and e.message == too_many
    offer(group.pat, id, [:bus, :boat])
    expect vetoes(group, id) == [0, 0]
  })
}

test "the size of an offer goes by the vetoes of the player who gets it" {
  play(() => {
    group = trio()
    id = start_duel(group)
    for sip in [Treat.cup, :cup, :drop] {
      offer(group.tod, id, [:bunny])
      strike_deal(group, id, [sip])
    }

    expect vetoes(group, id) == [3, 0]
    expect offer(group.tod, id, [:drop, :bus, :boat]) fails e and e.message == too_many
    strike_deal(group, id, [:drop])
    offer(group.pat, id, [:dragon, :rocket, :bunny, :bus])
    expect offer(group.tod, id, [:bus, :boat, :glass]) fails e and e.message == too_many
    offer(group.tod, id, each([:bus], [:bus, :boat]))
    expect vetoes(group, id) == [2, 0]
  })
}

test "the longest duel ends on its sixteenth offer" {
  play(() => {
    group = trio()
    drowsiness = Drowsiness { yawns: [9, 3, 6, 4, 7, 2, 5, 3, 1] }
    deal_next(Secrets { drowsiness, patience: 24, sleep_point: 32 })
    id = start_duel(group)
    haggle(group, id, 6)
    play_out(group, id, [:drop, :cup, :glass, :twinkle, :bus])
    played = bedtime_of(group, id)
    expect (played.offers.size, played.points(), played.minutes()) == (16, 10, 18)
    expect played.ending == some(:decided(:still_awake))
  })
}

test "nothing is accepted for a parent who has no veto, who may give up instead" {
  play(() => {
    group = trio()
    deal_next(sample(patience: 24, sleep_point: 44))
    id = start_duel(group)
    haggle(group, id, 4)
    strike_deal(group, id, [:dragon, :rocket, :bunny])
    strike_deal(group, id, [:rocket, :glass])
    offer(group.tod, id, [:cup])
    offer(group.pat, id, [:drop])
    offer(group.tod, id, [:twinkle])
    wait(100h)
    waiting = bedtime_of(group, id)
    expect (waiting.minutes(), waiting.ending, waiting.vetoes_left(:parent)) == (22, none, 0)

    (move, ending, minutes) = each(
      (Server.moves.accept(id, 9), Ending.decided(:meltdown), 24),
      (Server.moves.give_up(id), Ending.given_up(:parent), 22),
    )
    group.pat.send(move)
    expect bedtime_of(group, id).ending == ending and bedtime_of(group, id).minutes() == minutes
  })
}

test "a duel that was saved with 60 offers goes on, with no vetoes and no calling off" {
  var offers = List.filled(60, Offer { treats: [:cup], remark: "" }), db = empty_state()
  offers[59].is_accepted = true
  put_duel(edit db, "old", "hana", "pat", "tod")
  _ = db.duels.update("old", duel => { duel.bedtime = Bedtime { offers, given: [:cup] } })

  var tod = saved_state.fake_tx("tod", Moment.epoch() + 1h)
  var pat = saved_state.fake_tx("pat", Moment.epoch() + 1h)
  expect moves.call_off(edit db, edit tod, "old") fails calls.CallError(e)
    and e.message == cant_call_off
  expect moves.call_off(edit db, edit pat, "old") fails calls.CallError(e)
    and e.message == cant_call_off
  expect moves.propose(edit db, edit tod, "old", 61, [:cup, :bus, :drop], "") fails calls.CallError(
    e
  ) and e.message == too_many
  moves.propose(edit db, edit tod, "old", 61, [:cup, :bus], "")
  expect moves.propose(edit db, edit pat, "old", 62, [:drop], "") fails calls.CallError(e)
    and e.message == no_veto
  if each(true, false) {
    moves.accept(edit db, edit pat, "old", 61)
    expect db.duels.get("old")?.bedtime.points() == 3
  } else {
    moves.give_up(edit db, edit pat, "old")
  }
}

// ## On the page

test "a counter-offer that's sent twice spends one veto, as all three see, even after a restart"
    with test_tabs {
  set_time_limit(2m)
  play(() => {
    group = trio()
    id = start_duel(group)
    offer(group.tod, id, [:drop])
    pat = group.pat.open_tab("/duels/{id}")
    expect vetoes_on(pat) == "Pat 3 vetoes Tod 3 vetoes"
    expect pat.is_visible("This counter-offer costs one veto. You'll have 2 left.")
    pick(pat, [:cup])
    pat.set_network(:lost_reply(1))
    pat.click("Send offer")
    wait(45s)
    group.tod.send(Server.moves.accept(id, 2))
    expect group.tod.open_tab("/duels/{id}").count(css(".cost")) == 0
    offer(group.tod, id, [:bunny])

    for _ in 0..2 {
      for person in group.everyone() {
        tab = person.open_tab("/duels/{id}")
        expect vetoes_on(tab) == "Pat 2 vetoes Tod 3 vetoes"
        expect score_on(tab) == ["1 of 10", "1"]
        tab.close()
      }

      kill()
      start([])
    }
  })
}

test "the screen warns of a last veto, and of an offer that can't be turned down" with test_tabs {
  play(() => {
    group = trio()
    id = start_duel(group)
    haggle(group, id, 5)
    (pat, tod) = (group.pat.open_tab("/duels/{id}"), group.tod.open_tab("/duels/{id}"))
    last = "This counter-offer costs one veto, and it's your last."
    binding = "They have no vetoes left, so your offer can't be turned down."
    expect pat.is_visible(last) and not pat.is_visible(binding)
    pick(pat, [:dragon, :rocket, :bunny, :bus])
    pat.click("Send offer")
    wait(2s)

    expect vetoes_on(tod) == "Pat No vetoes Tod 1 veto"
    expect tod.is_visible(last) and tod.is_visible(binding)
    expect tod.has_text(css(".tray"), "Pick one or two treats.")
    pick(tod, [:cup, :drop])
    expect tod.is_disabled(tile(:bus))
    tod.click("Send offer")
    wait(2s)

    expect pat.is_visible(
      "Your move. You have no vetoes left, so you can't counter. Accept, or give up."
    )
    expect Treat.all.all(it => pat.is_disabled(tile(it))) and not pat.is_visible("Send offer")
    expect exits_on(pat) == ["Give up"]
    pat.click("Accept")
    expect pat.is_visible(binding) and pat.count(css(".cost")) == 0

    group.hana.send(Server.moves.call_off(id))
    wait(2s)
    expect pat.is_visible("Called off") and pat.count(css(".vetoes")) == 0
  })
}
