// Claiming the win from a player who stays away, and the warning that comes first.
import tasks
import test_tabs { BrowserTab, css }
import server/scenarios { becomes_true, kill, start, wait }
import ../share/bedtime { Bedtime, Ending }
import ./account { signed_in }
import ./duels
import ./helpers/duel_steps { bedtime_of, left_with_tod, offer, start_duel, trio }
import ./helpers/screens { exits_on }
import ./main { play }
import ./moves
import ./people

with scenarios

const cant_claim = "You can't claim the win now, so the duel goes on."

fn warnings_on(tab: BrowserTab) -> List<Text> { tab.texts(css(".claim-warning p, .duel .warning")) }

// ## On the server

test "only the waiting player can claim the win, and only after 72 hours" {
  play(() => {
    group = trio()
    id = left_with_tod(group)
    claiming = Server.moves.claim_win(id)
    wait(71h + 59m)
    expect group.pat.send(claiming) fails e and e.message == cant_claim
    wait(1m)
    for other in [copy group.tod, copy group.hana] {
      expect other.send(claiming) fails e and e.message == cant_claim
    }

    waiting = bedtime_of(group, id)
    expect waiting.ending is none
    group.pat.send(claiming)
    expect bedtime_of(group, id) == Bedtime { ..waiting, ending: some(:abandoned(:toddler)) }
    expect group.tod.send(Server.moves.accept(id, 2)) fails e and e.message == "This duel is over."
  })
}

test "until the win is claimed, the late player can move or give up, and the other can call off" {
  play(() => {
    group = trio()
    id = left_with_tod(group)
    wait(100h)
    goes_on: Ending? = none
    (player, move, ending) = each(
      (copy group.tod, Server.moves.accept(id, 2), goes_on),
      (copy group.tod, Server.moves.propose(id, 3, [:boat], ""), goes_on),
      (copy group.tod, Server.moves.give_up(id), some(Ending.given_up(:toddler))),
      (copy group.pat, Server.moves.call_off(id), some(Ending.called_off)),
    )
    player.send(move)
    for claimant in group.players() {
      expect claimant.send(Server.moves.claim_win(id)) fails e and e.kind is :invalid
    }

    expect bedtime_of(group, id).ending == ending
  })
}

test "if the late player counters just as the other claims the win, only one takes effect" {
  play(() => {
    group = trio()
    id = left_with_tod(group)
    kill()
    wait(96h)
    start([])
    moves = [
      group.pat.new_call(Server.moves.claim_win(id)),
      group.tod.new_call(Server.moves.propose(id, 3, [:boat], "")),
    ]

    simulate(only: [], () => {
      statuses = tasks.map_index(moves.size, i => moves[i].send().status())
      expect statuses.sorted() == [200, 400]
      after = bedtime_of(group, id)
      expect (after.ending, after.offers.size, after.vetoes_left(:toddler))
        == if statuses[0] == 200 { (some(:abandoned(:toddler)), 2, 3) } else { (none, 3, 2) }
    })
  })
}

test "no win is claimed from a parent who has never moved, and their acceptance starts the wait" {
  play(() => {
    group = trio()
    id = start_duel(group)
    offer(group.tod, id, [:cup])
    claiming = Server.moves.claim_win(id)
    wait(168h)
    expect group.tod.send(claiming) fails e and e.message.contains("made a move")
    expect group.tod.send(Server.duels.exits(id)).may_call_off

    group.pat.send(Server.moves.accept(id, 1))
    wait(71h + 59m)
    expect group.tod.send(claiming) fails e and e.message == cant_claim
    wait(1m)
    group.tod.send(claiming)
    expect bedtime_of(group, id).ending == some(:abandoned(:parent))
  })
}

test "the win is claimed from a disabled player as from any other" {
  play(() => {
    group = trio()
    id = left_with_tod(group)
    signed_in("admin").send(Server.people.set_disabled(group.tod_id, true))
    wait(71h + 59m)
    expect group.pat.send(Server.moves.claim_win(id)) fails e and e.message == cant_claim
    wait(1m)
    group.pat.send(Server.moves.claim_win(id))
  })
}

// ## On the page

test "after a day, both players are told when the win can be claimed, there and in their lists"
    with test_tabs {
  play(() => {
    group = trio()
    id = left_with_tod(group)
    wait(23h + 59m)
    address = each(Text("/"), "/duels/{id}")
    tabs = group.everyone().map(it => it.open_tab(address))
    wait(55s)
    expect tabs.all(tab => warnings_on(tab).is_empty())
    wait(6s)
    thursday = "Thursday, March 4, 2027 at 8:00 PM"
    expect tabs.map(warnings_on) == [
      [],
      ["You can claim the win from {thursday}, unless Tod moves first."],
      ["Pat can claim the win from {thursday}, unless you move first."],
    ]

    group.tod.send(Server.moves.accept(id, 2))
    expect becomes_true(2s, () => tabs.all(tab => warnings_on(tab).is_empty()))
  })
}

test "Claim the win appears by itself after 72 hours, and asks first" with test_tabs {
  play(() => {
    group = trio()
    id = left_with_tod(group)
    wait(71h + 59m)
    tabs = group.everyone().map(it => it.open_tab("/duels/{id}"))
    [_, pat, _] = tabs else never
    wait(55s)
    expect not pat.is_visible("Claim the win")
    wait(6s)
    expect tabs.map(tab => tab.is_visible("Claim the win")) == [false, true, false]
    expect exits_on(pat) == ["Call off", "Give up"]

    pat.click("Claim the win")
    expect pat.is_visible("You win and Tod loses, and it counts on the sticker chart.")
    pat.click("Keep waiting")
    expect bedtime_of(group, id).ending is none
    pat.click("Claim the win")
    pat.click("Claim it")
    wait(2s)
    for tab in tabs {
      expect tab.is_visible("Tod never came back. Pat wins!") and warnings_on(tab).is_empty()
    }
  })
}

test "nobody is told of a time for claiming until the duel is under way" with test_tabs {
  play(() => {
    group = trio()
    id = start_duel(group)
    offer(group.tod, id, [:cup])
    wait(168h)
    for player in group.players() {
      tab = player.open_tab("/duels/{id}")
      expect warnings_on(tab).is_empty() and exits_on(tab) == ["Call off"]
      tab.click("Duels")
      expect tab.count(css(".duel")) == 1 and warnings_on(tab).is_empty()
    }
  })
}
