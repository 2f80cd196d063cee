// The people in a scene, and what they ask of the server.
import server/scenarios { TestClient, wait }
import ../../share/bedtime { Bedtime, Bundle, Remark }
import ../../share/secrets { Verdict, deal_next, sample }
import ../../share/treats { Treat }
import ../account { joined, joined_as }
import ../duels
import ../friends
import ../hosting
import ../moves
import ../scores { Standing }

// ## People

pub fn link_of(member: TestClient) -> Text {
  if member.send(Server.friends.my_link()) is none { member.send(Server.friends.make_link()) }
  member.send(Server.friends.my_link()) else panic("it has just been made")
}

pub fn befriend(member: TestClient, other: TestClient) {
  other.send(Server.friends.add(link_of(member)))
}

pub fn friend_id(member: TestClient, name: Str) -> Text {
  member.send(Server.friends.list()).first_where(it => Str(it.name) == name)?.id
    else panic("no friend")
}

// Hana is a friend of both Pat and Tod, who aren't friends with each other.
pub data Trio { hana: TestClient, pat: TestClient, tod: TestClient, pat_id: Text, tod_id: Text }

pub fn trio() -> Trio { trio_of(joined("Hana"), joined("Pat"), joined("Tod")) }

// The same three, where the players go by other names.
pub fn trio_named(pats_name: Str, tods_name: Str = "Tod") -> Trio {
  trio_of(joined("Hana"), joined_as(pats_name, "pat"), joined_as(tods_name, "tod"))
}

fn trio_of(take hana: TestClient, take pat: TestClient, take tod: TestClient) -> Trio {
  befriend(hana, pat)
  befriend(hana, tod)
  (pat_id, tod_id) = (own_id(pat), own_id(tod))
  Trio { hana, pat, tod, pat_id, tod_id }
}

fn own_id(member: TestClient) -> Text { member.send(Server.hosting.candidates())[0].id }

pub fn Trio.everyone(self) -> List<TestClient> { [copy @hana, copy @pat, copy @tod] }
pub fn Trio.players(self) -> List<TestClient> { [copy @pat, copy @tod] }

// ## Starting and playing

// Hana pairs Pat as the parent and Tod as the toddler. Returns the duel's id.
pub fn start_duel(group: Trio) -> Text {
  group.hana.send(Server.hosting.start(group.pat_id, group.tod_id)).id
}

// The same pairing, with Pat as its host.
pub fn hosted_by_pat(group: Trio) -> Text {
  befriend(group.pat, group.tod)
  group.pat.send(Server.hosting.start(group.pat_id, group.tod_id)).id
}

pub fn bedtime_of(group: Trio, id: Str) -> Bedtime {
  group.hana.send(Server.duels.show(id)).bedtime
}

// Makes an offer from a screen that's up to date.
pub fn offer(player: TestClient, id: Str, treats: Bundle, remark: Remark = "") {
  seen = player.send(Server.duels.show(id)).bedtime.move_count()
  player.send(Server.moves.propose(id, seen, treats, remark))
}

// Has whoever's turn it is offer these treats, and the other accept them.
pub fn strike_deal(group: Trio, id: Str, treats: Bundle) {
  count = bedtime_of(group, id).offers.size
  players = [copy group.tod, copy group.pat]
  offer(players[count % 2], id, treats)
  players[1 - count % 2].send(Server.moves.accept(id, count + 1))
}

// Has whoever's turn it is offer the cup, this many times.
pub fn haggle(group: Trio, id: Str, offers: Int) {
  players = [copy group.tod, copy group.pat]
  for _ in 0..offers {
    offer(players[bedtime_of(group, id).offers.size % 2], id, [:cup])
  }
}

// Agrees on one treat at a time, in this order and then again, until the duel ends.
pub fn play_out(group: Trio, id: Str, treats: [Treat]) {
  for treat in treats + treats {
    if bedtime_of(group, id).ending is none { strike_deal(group, id, [treat]) }
  }
}

// ## Duels that are ready to use

// Pat accepts three treats, and makes an offer at 20:00 on Monday. Returns the duel's id.
pub fn left_with_tod(group: Trio) -> Text {
  id = start_duel(group)
  strike_deal(group, id, [:cup, :bus, :bunny])
  wait(11h)
  offer(group.pat, id, [:drop])
  id
}

// Returns the duel's id.
pub fn given_up_by_pat(group: Trio) -> Text {
  deal_next(sample(patience: 30, sleep_point: 40))
  id = start_duel(group)
  strike_deal(group, id, [:cup, :bus, :bunny])
  offer(group.pat, id, [:dragon], "Last one")
  offer(group.tod, id, [:drop])
  group.pat.send(Server.moves.give_up(id))
  id
}

// Plays a duel that ends this way, and returns its id.
pub fn duel_that_ends(group: Trio, verdict: Verdict) -> Text {
  deal_next(sample(patience: 24, sleep_point: 32))
  id = start_duel(group)
  treats: List<Treat> = match verdict {
    :meltdown => [:rocket, :bunny, :bus]  // The sixth treat makes it 24 minutes.
    :asleep => [:dragon, :boat, :cup]  // The fifth makes it 33 yawns, in 19 minutes.
    :still_awake => [:cup, :drop, :bus, :twinkle, :glass]  // Ten make 30 yawns, in 18 minutes.
  }

  play_out(group, id, treats)
  id
}

// ## What the server answers

// Each player's name, wins, meltdowns, points and duels played.
pub fn chart_rows(chart: [Standing]) -> List<Text> {
  chart.map(it => "{it.player.name} {it.wins} {it.meltdowns} {it.points} {it.played}")
}

pub const cant_call_off = "You can't call this duel off now, so it goes on."
