import test_tabs { css }
import server/scenarios { kill, start, wait }
import ../share/bedtime { Bedtime }
import ../share/secrets { Verdict }
import ../share/treats { Treat }
import ./account { joined }
import ./helpers/duel_steps {
  chart_rows, duel_that_ends, friend_id, haggle, offer, start_duel, strike_deal, trio, trio_named,
}
import ./helpers/screens { chart_on, picture_on, results_on }
import ./hosting
import ./main { play }
import ./moves
import ./scores
import ./state { People, UserName, empty_state }

// Saves a duel that Hana hosted, an hour after the last one.
fn add_duel(edit db: State, parent_id: Str, toddler_id: Str, ending: Ending?, treats: Size = 1) {
  count = db.duels.size()
  db.duels.put("{count}", Duel {
    people: People { host_id: "hana", parent_id, toddler_id },
    bedtime: Bedtime { given: List.filled(treats, Treat.cup), ending },
    moved_at: Moment.epoch() + 1h * count,
  })
}

fn with_duels(parent_id: Str, toddler_id: Str, endings: [Ending?]) -> State {
  var db = empty_state()
  for ending in endings { add_duel(edit db, parent_id, toddler_id, ending) }
  db
}

test "players are ranked by wins, then by fewest meltdowns, then by points" {
  var db = empty_state()
  for id in ["ann", "bo", "cy", "di", "ed"] { db.names.put(id, UserName.of(id) else never) }
  add_duel(edit db, "ann", "bo", :decided(:asleep), treats: 8)
  add_duel(edit db, "cy", "bo", :decided(:still_awake), treats: 10)
  add_duel(edit db, "ann", "cy", :decided(:still_awake), treats: 10)
  add_duel(edit db, "di", "bo", :decided(:meltdown), treats: 9)
  add_duel(edit db, "ed", "ann", :called_off, treats: 9)

  chart = recent(backend.fake_user("hana"), db).standings
  expect chart_rows(chart) == ["cy 1 0 10 2", "ann 1 0 0 2", "bo 1 1 25 3", "di 0 1 0 1"]
}

test "the chart counts the latest duels that were won or lost, and the list has the latest of any kind" (
  endings: List<Ending?>,
  is_ann_the_parent: Bool,
) {
  (parent_id, toddler_id) = if is_ann_the_parent { ("ann", "bo") } else { ("bo", "ann") }
  db = with_duels(parent_id, toddler_id, endings)
  ended = endings.filter_map(it => it).reversed()
  var counted = ended.filter(it => it is not :called_off)
  counted.truncate(3)
  for viewer_id in ["ann", "hana"] {
    shown = scores_of(db, backend.fake_user(viewer_id), 3)
    expect shown.past.map(it => it.ending) == ended[..min(3, ended.size)]

    parent = shown.standings.first_where(it => it.player.id == parent_id)
    expect (parent?.played else 0) == counted.size
    expect (parent?.wins else 0)
      == counted.count(it => it is :decided(:asleep) | :given_up(:toddler) | :abandoned(:toddler))
    toddler = shown.standings.first_where(it => it.player.id == toddler_id)
    expect (toddler?.wins else 0) == counted.count(
      it => it is :decided(:still_awake) | :given_up(:parent) | :abandoned(:parent)
    )
    expect (parent?.meltdowns else 0) == counted.count(it => it is :decided(:meltdown))
  }
}

test "the chart and the list have each way that a duel can end" with scenarios, test_tabs {
  play(() => {
    group = trio()
    for verdict in Verdict.all { _ = duel_that_ends(group, verdict) }
    last_id = start_duel(group)
    strike_deal(group, last_id, [:dragon])
    group.hana.send(Server.moves.call_off(last_id))
    _ = start_duel(group)

    tab = group.pat.open_tab("/scores")
    expect chart_on(tab) == "Tod 1 1 19 3 Pat 1 1 0 3"
    expect tab.texts(css(".past td")).chunks(5).map(cells => cells[1..4].join(", "))
      == ["Called off, 1, 6", "Tod won, 10, 18", "Pat won, 4, 19", "Both lost, 5, 24"]
    tab.click(css(".past tbody tr:first-child a"))
    expect tab.address() == "/duels/{last_id}"
    expect joined("Mal").open_tab("/scores").is_visible("No duel has ended yet.")
  })
}

test "giving up is a win and a loss, and the toddler keeps their points, even after a restart"
    with scenarios, test_tabs {
  set_time_limit(2m)
  play(() => {
    group = trio()
    id = start_duel(group)
    strike_deal(group, id, [:cup, :bus, :bunny])
    (loser, outcome, headline, chart) = each(
      (copy group.pat, "Pat gave up", "Pat gave up. Tod wins!", "Tod 1 0 3 1 Pat 0 0 0 1"),
      (copy group.tod, "Tod gave up", "Tod gave up. Pat wins!", "Pat 1 0 0 1 Tod 0 0 3 1"),
    )
    if outcome == "Tod gave up" { offer(group.pat, id, [:drop]) }  // This offer lapses.
    loser.send(Server.moves.give_up(id))

    for _ in 0..2 {
      for person in group.everyone() {
        tab = person.open_tab("/duels/{id}")
        expect tab.is_visible(headline) and tab.count(css(".open-offer")) == 0
        tab.click("Scores")
        expect chart_on(tab) == chart
        expect tab.texts(css(".past td"))[1..4] == [outcome, "3", "8"]
        tab.click("Duels")
        expect results_on(tab) == [outcome]
        tab.close()
      }

      kill()
      start([])
    }
  })
}

test "a claimed win counts like a giving-up, and the lists say who never came back"
    with scenarios, test_tabs {
  set_time_limit(2m)
  play(() => {
    group = trio()
    id = start_duel(group)
    strike_deal(group, id, [:cup, :bus, :bunny])
    (winner, outcome, wins, chart) = each(
      (copy group.tod, "Pat never came back", "Tod wins!", "Tod 1 0 3 1 Pat 0 0 0 1"),
      (copy group.pat, "Tod never came back", "Pat wins!", "Pat 1 0 0 1 Tod 0 0 3 1"),
    )
    if wins == "Pat wins!" { offer(group.pat, id, [:drop]) }  // This offer lapses.
    wait(72h)
    winner.send(Server.moves.claim_win(id))
    kill()
    start([])

    for person in group.everyone() {
      tab = person.open_tab("/duels/{id}")
      expect tab.is_visible("{outcome}. {wins}") and tab.count(css(".open-offer, .vetoes")) == 0
      expect picture_on(tab).ends_with("glee.") == (wins == "Tod wins!")
      tab.click("Scores")
      expect chart_on(tab) == chart
      expect tab.texts(css(".past td"))[1..4] == [outcome, "3", "8"]
      tab.click("Duels")
      expect results_on(tab) == [outcome]
      tab.close()
    }

    expect group.hana.send(Server.hosting.rematch(id)) is :may_start
  })
}

test "players who are level are listed by name, whatever its case" with scenarios, test_tabs {
  play(() => {
    group = trio_named("Zed", "amy")
    for loser in [copy group.tod, copy group.pat] {
      id = start_duel(group)
      haggle(group, id, 2)
      loser.send(Server.moves.give_up(id))
    }

    expect chart_on(group.hana.open_tab("/scores")) == "amy 1 0 0 2 Zed 1 0 0 2"
  })
}

test "a win counts until 200 later duels have been won or lost" {
  (later, wins) = each((199, 1), (200, 0))
  endings: List<Ending?> =
    [some(Ending.decided(:asleep))] + List.filled(later, some(Ending.decided(:meltdown)))
  shown = recent(backend.fake_user("ann"), with_duels("ann", "bo", endings))
  expect shown.standings.map(it => (it.wins, it.played)) == [(wins, 200), (0, 200)]
  expect shown.past.size == 200
}

test "the loser can't wipe a win off the chart by calling off other duels" with scenarios {
  play(() => {
    group = trio()
    _ = duel_that_ends(group, :asleep)
    for _ in 0..200 { group.tod.send(Server.moves.call_off(start_duel(group))) }

    Scores { standings: chart, past: listed } = group.pat.send(Server.scores.recent())
    expect chart.map(it => it.wins) == [1, 0] and listed.size == 200
  })
}

test "a duel counts once for a host who also played in it" with scenarios {
  play(() => {
    group = trio()
    hana_id = friend_id(group.pat, "Hana")
    (parent_id, toddler_id) = each((hana_id, group.pat_id), (group.pat_id, hana_id))
    ids = List.filled_by(3, _ => {
      id = group.hana.send(Server.hosting.start(parent_id, toddler_id)).id
      group.pat.send(Server.moves.call_off(id))
      id
    })

    expect group.hana.send(Server.scores.latest_results()).map(it => it.id) == ids.reversed()
  })
}
