// secrecy.stet covers the exports that it names. This tries every route, even one added later.
import json
import server/scenarios { Reply, wait }
import server/two_worlds
import ../share/secrets { Drowsiness, deal_next, sample }
import ./helpers/duel_steps { Trio, friend_id, offer, strike_deal, trio }
import ./main { play }
import ./people { invited }

with scenarios

const other_drowsiness = Drowsiness { yawns: [6, 9, 3, 7, 4, 2, 1, 3, 5] }

fn start_with(group: Trio, dealt: Secrets) -> Reply {
  deal_next(dealt)
  reply = group.hana.post_call(Server.hosting.start(group.pat_id, group.tod_id))

  // two_worlds doesn't compare this reply, since it's the step that makes the secret.
  expect reply.body == json.fill(`{"id":?,"is_new":true}`, reply.text_at("id"))
  reply
}

// This shows two_worlds a claim that works, by the player whose secret isn't being kept.
fn claim_a_win(group: Trio, dealt: Secrets, by_parent: Bool) {
  id = start_with(group, dealt).text_at("id")
  strike_deal(group, id, [:cup])
  if by_parent { offer(group.pat, id, [:bus]) }
  wait(72h)
  (if by_parent { group.pat } else { group.tod }).send(Server.moves.claim_win(id))
}

// The sleep point differs each time too, so it's kept from both players.
test "neither the other player nor the host can tell a player's numbers" {
  set_time_limit(5m)
  is_toddlers = each(true, false)
  dealt = sample(patience: 24, sleep_point: 32)
  otherwise = if is_toddlers {
    Secrets { ..dealt, drowsiness: other_drowsiness, sleep_point: 44 }
  } else {
    Secrets { ..dealt, patience: 36, sleep_point: 44 }
  }

  two_worlds.run(play, worlds => {
    group = trio()
    _ = invited("bystander")  // This shows two_worlds how to call `set_password`.
    claim_a_win(group, dealt, is_toddlers)
    started = worlds.secretly_either(
      owner: if is_toddlers { group.tod } else { group.pat },
      outsiders: [copy if is_toddlers { group.pat } else { group.tod }, copy group.hana],
      () => start_with(group, dealt),
      () => start_with(group, otherwise),
    )

    // These come within a minute and a yawn of the end, in one of the worlds.
    id = started.text_at("id")
    strike_deal(group, id, [:dragon, :boat, :bus])
    strike_deal(group, id, [:dragon, :bus, :cup])

    // This would end the duel in that world, but it's countered.
    offer(group.tod, id, [:bunny])
    offer(group.pat, id, [:cup])
    for player in group.players() {
      expect player.send(Server.moves.accept(id, 3)) fails e and e.kind is :invalid
      expect player.send(Server.moves.call_off(id)) fails e and e.kind is :invalid
      expect player.send(Server.moves.claim_win(id)) fails e and e.kind is :invalid
    }

    // Only the host can call that one off now, so this gives the players one that they can.
    swapping = Server.hosting.start(group.tod_id, group.pat_id)
    for player in group.players() {
      player.send(Server.moves.call_off(group.hana.send(swapping).id))
    }

    _ = group.hana.send(swapping)

    // The first is left for the other player to move, since two_worlds then has them try each
    // write.
    if is_toddlers { offer(group.tod, id, [:cup]) }
  })
}

// Any code can compare two sealed secrets with `==`, and no claim can rule that out.
test "nobody else can tell whether a number is the same as in another duel" {
  set_time_limit(5m)
  is_toddlers = each(true, false)
  dealt = sample(patience: 30, sleep_point: 38)
  otherwise = if is_toddlers {
    Secrets { ..dealt, drowsiness: other_drowsiness, sleep_point: 39 }
  } else {
    Secrets { ..dealt, patience: 31 }
  }

  two_worlds.run(play, worlds => {
    group = trio()
    _ = invited("bystander")
    claim_a_win(group, dealt, is_toddlers)
    (owner, other) = if is_toddlers { (group.tod, group.pat) } else { (group.pat, group.tod) }
    other.send(Server.moves.call_off(start_with(group, dealt).text_at("id")))
    last_id = start_with(group, dealt).text_at("id")
    strike_deal(group, last_id, [:cup])
    other.send(Server.moves.give_up(last_id))

    // The owner has the same seat and the same numbers in a duel with Hana that's still going on.
    hana_id = friend_id(group.pat, "Hana")
    (parent_id, toddler_id) = if is_toddlers {
      (hana_id, group.tod_id)
    } else {
      (group.pat_id, hana_id)
    }

    deal_next(dealt)
    _ = group.hana.send(Server.hosting.start(parent_id, toddler_id))

    started = worlds.secretly_either(
      owner: owner,
      outsiders: [copy other, copy group.hana],
      () => start_with(group, dealt),
      () => start_with(group, otherwise),
    )
    id = started.text_at("id")
    offer(group.tod, id, [:cup])
    if not is_toddlers { offer(group.pat, id, [:bus]) }
  })
}
