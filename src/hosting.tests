import tasks
import server/scenarios { anonymous, wait }
import ./account { joined, signed_in }
import ./duels
import ./helpers/duel_steps { Trio, befriend, friend_id, start_duel, trio }
import ./main { play }
import ./moves

test "each player gets their own secret, the host gets none, and others see nothing"
    with scenarios {
  play(() => {
    group = trio()
    showing = Server.duels.show(start_duel(group))
    expect group.pat.send(showing).seat is :parent(patience) and 24 <= patience <= 36
    expect group.tod.send(showing).seat is :toddler(_)
    expect group.hana.send(showing).seat is :host
    expect joined("Mal").send(showing) fails e and e.kind is :not_found
    expect signed_in("admin").send(showing) fails e and e.kind is :not_found
    expect anonymous().send(showing) fails e and e.kind is :signed_out
  })
}

test "a host may take a seat, but can't pair a stranger, or someone with themselves"
    with scenarios {
  play(() => {
    Trio { hana, pat, pat_id, tod_id, .. } = trio()
    own = pat.send(Server.hosting.start(friend_id(pat, "Hana"), pat_id))
    expect pat.send(Server.duels.show(own.id)).seat is :toddler(_)
    expect pat.send(Server.hosting.start(pat_id, tod_id)) fails e and e.kind is :forbidden
    expect pat.send(Server.hosting.start(tod_id, pat_id)) fails e and e.kind is :forbidden
    expect hana.send(Server.hosting.start(pat_id, pat_id)) fails e
      and e.message == "Choose two different people."
  })
}

test "two friends who start the same pairing at once get one duel" with scenarios {
  play(() => {
    group = trio()
    befriend(group.pat, group.tod)
    players = group.players()
    starting = Server.hosting.start(group.pat_id, group.tod_id)
    simulate(only: [], () => {
      started = tasks.map_index(players.size, i => players[i].send(starting))
      expect started.count(it => it.is_new) == 1 and started.all(it => it.id == started[0].id)
    })
  })
}

test "a duel goes on after its host removes a player, but they can't be paired again"
    with scenarios {
  play(() => {
    group = trio()
    id = start_duel(group)
    expect group.hana.send(Server.hosting.rematch(id)) is :may_start
    group.hana.send(Server.friends.remove(group.tod_id))
    group.tod.send(Server.moves.propose(id, 0, [:cup], ""))
    group.hana.send(Server.moves.call_off(id))
    expect group.hana.send(Server.hosting.rematch(id)) is :not_friends
    expect start_duel(group) fails e and e.kind is :forbidden
  })
}

// In a class of 32, it takes 496 duels for everyone to meet everyone.
test "a host may start 500 duels in a day, and then has to wait for the next" with scenarios {
  set_time_limit(2m)
  play(() => {
    group = trio()
    for _ in 0..499 { group.hana.send(Server.moves.call_off(start_duel(group))) }
    last_id = start_duel(group)
    swapping = Server.hosting.start(group.tod_id, group.pat_id)
    expect group.hana.send(swapping) fails e and e.message.contains("Try again tomorrow")

    // A duel that's going on still opens and plays, and its players can still host their own.
    expect start_duel(group) == last_id
    group.tod.send(Server.moves.propose(last_id, 0, [:cup], ""))
    expect group.pat.send(Server.hosting.start(group.pat_id, friend_id(group.pat, "Hana"))).is_new

    wait(14h)
    expect group.hana.send(swapping) fails e and e.message.contains("Try again tomorrow")
    wait(1h)  // The scene began at 09:00 UTC.
    expect group.hana.send(swapping).is_new
  })
}
