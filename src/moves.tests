// Making offers and accepting them, as the server sees it.
import json
import tasks
import server/scenarios { kill, start, wait }
import ../share/treats { Treat }
import ./account { joined }
import ./duels
import ./helpers/duel_steps { bedtime_of, offer, start_duel, strike_deal, trio }
import ./main { play }

with scenarios

test "a countered offer can't be accepted, and nor can one's own" {
  play(() => {
    group = trio()
    id = start_duel(group)
    offer(group.tod, id, [:cup])
    offer(group.pat, id, [:dragon])
    offer(group.tod, id, [:bus, :drop])
    expect group.pat.send(Server.moves.accept(id, 1)) fails e
      and e.message == "That isn't the latest offer, so it can't be accepted."
    expect group.tod.send(Server.moves.accept(id, 3)) fails e and e.message.contains("your turn")
    expect offer(group.tod, id, [:cup]) fails e and e.message.contains("your turn")
    group.pat.send(Server.moves.accept(id, 3))
    expect bedtime_of(group, id).given == [:bus, :drop]
  })
}

test "an offer from a screen that's out of date is refused" {
  play(() => {
    group = trio()
    id = start_duel(group)
    strike_deal(group, id, [:cup])
    expect group.pat.send(Server.moves.propose(id, 1, [:bus], "")) fails e
      and e.message.contains("has moved on")
  })
}

test "a bundle of no treats or five, or a remark of 81 characters, is refused" {
  play(() => {
    group = trio()
    id = start_duel(group)
    (count, length, is_valid) = each((0, 0, false), (5, 0, false), (1, 81, false), (4, 80, true))
    body = json.fill(
      `{"id": ?, "moves_seen": 0, "treats": ?, "remark": ?}`,
      id,
      Treat.all[..count].map(treat => Text(treat.name)),
      "é".repeat(length),
    )

    expect group.tod.post("/_calls/moves/propose", body).status()
      == if is_valid { 200 } else { 400 }
    expect bedtime_of(group, id).offers.size == if is_valid { 1 } else { 0 }
  })
}

test "the host can't move, and a stranger can't even call it off" {
  play(() => {
    (group, mal) = (trio(), joined("Mal"))
    id = start_duel(group)
    offer(group.tod, id, [:cup])
    for move in [
      Server.moves.accept(id, 1),
      Server.moves.propose(id, 1, [:bus], ""),
      Server.moves.give_up(id),
    ] {
      expect group.hana.send(move) fails e and e.kind is :forbidden
      expect mal.send(move) fails e and e.kind is :not_found
    }

    expect mal.send(Server.moves.call_off(id)) fails e and e.kind is :not_found
    expect mal.send(Server.moves.claim_win(id)) fails e and e.kind is :not_found
    group.hana.send(Server.moves.call_off(id))
    expect group.pat.send(Server.moves.accept(id, 1)) fails e and e.message == "This duel is over."
  })
}

test "of an acceptance, a second one and a counter-offer sent at once, just one counts" {
  play(() => {
    group = trio()
    id = start_duel(group)
    offer(group.tod, id, [:cup])
    accepting = Server.moves.accept(id, 1)
    moves = [copy accepting, Server.moves.propose(id, 1, [:bus], ""), accepting]
    simulate(only: [], () => {
      replies = tasks.map_index(moves.size, i => group.pat.post_call(moves[i]))
      expect replies.count(reply => reply.status() == 200) == 1
      after = bedtime_of(group, id)
      expected = if replies[1].status() == 200 { (2, 0) } else { (1, 1) }
      expect (after.offers.size, after.given.size) == expected
    })
  })
}

test "a bundle is given once, even if the server crashes or its disk fails" {
  play(() => {
    group = trio()
    id = start_duel(group)
    offer(group.tod, id, [:cup, :bus])
    same_call = group.pat.with_header("idempotency-key", "accepting")
    _ = simulate(() => same_call.post_call(Server.moves.accept(id, 1)))
    same_call.send(Server.moves.accept(id, 1))
    expect bedtime_of(group, id).given == [:cup, :bus]
  })
}

test "a duel goes on with the same secrets after a restart and a day's break" {
  play(() => {
    group = trio()
    id = start_duel(group)
    offer(group.tod, id, [:cup])
    players = group.players()
    before = players.map(player => player.send(Server.duels.show(id)))
    kill()
    wait(24h)
    start([])
    expect players.map(player => player.send(Server.duels.show(id))) == before
    group.pat.send(Server.moves.accept(id, 1))
  })
}
