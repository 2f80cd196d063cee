import test_tabs { css, open_tab }
import server/scenarios { becomes_true, wait }
import ./account { join_by_form, joined, joined_as, signed_in }
import ./helpers/duel_steps { befriend, friend_id, link_of }
import ./lobby
import ./main { play }
import ./people { invited }

fn labels(names: [Str]) -> List<Text> {
  number_namesakes(names.map(name => Member { id: "", name: Name(name) })).map(it => Text(it.name))
}

type Namesake = plain | second | third | second_twice

test "a newcomer has no friends yet, and a sign-out clears every tab" with scenarios, test_tabs {
  play(() => {
    tab = open_tab("/friends")
    join_by_form(tab, "ann")
    expect tab.has_text(css(".empty"), "No friends here yet")
    open_tab("/").click("Sign out")
    expect tab.is_visible("Sign in") and not tab.is_visible("ann")
  })
}

test "someone with no account opens a link, joins, and becomes a friend" with scenarios, test_tabs {
  play(() => {
    ann = joined("ann").open_tab("/friends")
    ann.click("Make a link")
    ann.click("Copy")
    link = ann.copied() else ""
    expect link.starts_with("http") and link == ann.value("Your link")

    bo = open_tab("/invite/{link.cut_last('/').1 else ""}", browser: "phone")
    join_by_form(bo, "bo")
    bo.click("Be friends with ann")
    expect bo.texts(css("li p")) == ["ann"]
    expect becomes_true(2s, () => ann.texts(css("li p")) == ["bo"])
  })
}

test "friends are listed once, by name, and their own friends aren't" with scenarios, test_tabs {
  play(() => {
    (ann, zed, bo) = (joined("ann"), joined("Zed"), joined("bo"))
    for other in [copy zed, copy bo, zed] { befriend(ann, other) }
    expect ann.open_tab("/friends").texts(css("li p")) == ["bo", "Zed"]
    expect bo.open_tab("/friends").texts(css("li p")) == ["ann"]
  })
}

test labels {
  []                                   => []
  ["Sam", "Al", "Sam", "Sam", "Al"]    => ["Sam", "Al", "Sam (2)", "Sam (3)", "Al (2)"]
  ["Sam", "Sam", "Sam", "Sam (2)"]     => ["Sam", "Sam (3)", "Sam (4)", "Sam (2)"]
  ["Sam (2)", "Sam", "Sam (2)", "Sam"] => ["Sam (2)", "Sam", "Sam (2) (2)", "Sam (3)"]
  ["Sam", "Sam ", "sam", "Sam  (2)"]   => ["Sam", "Sam (3)", "sam", "Sam  (2)"]
  ["Zo\u{eb}", "Zoe\u{308}"]           => ["Zo\u{eb}", "Zo\u{eb} (2)"]
}

test "no two friends get one label, and the first with each name keeps it" (drawn: List<Namesake>) {
  names = drawn.map(it => ["Sam", "Sam (2)", "Sam (3)", "Sam (2) (2)"][Int(it)])
  shown = labels(names)
  expect Set.of(shown).size == names.size
  for i, name in names {
    expect if names[..i].has(name) { shown[i].starts_with("{name} (") } else { shown[i] == name }
  }
}

test "two Sams are told apart in the list and in the host's form" with scenarios, test_tabs {
  play(() => {
    // They join in the opposite order, since it's the friendship's date that counts.
    (third, second) = (joined_as("Sam", "third"), joined_as("Sam (2)", "second"))
    (first, hana) = (joined_as("Sam", "first"), joined("Hana"))
    for sam in [copy first, copy second, copy third] { befriend(hana, sam) }

    tab = hana.open_tab("/")
    expect tab.texts(css("[name=toddler_id] option")) == ["Hana (you)", "Sam", "Sam (2)", "Sam (3)"]
    tab.type("Toddler", "Sam (3)")
    tab.click("Start bedtime")
    expect [copy first, copy second, copy third].map(it => it.send(Server.lobby.running()).size)
      == [0, 0, 1]

    tab.click("Friends")
    expect tab.texts(css("li p")) == ["Sam", "Sam (2)", "Sam (3)"]
    expect tab.texts(css("li .avatar")) == ["S", "S2", "S3"]
    tab.click("Remove Sam (3)")
    expect tab.is_visible("Remove Sam (3)?")
    tab.click("Remove them")
    expect [first, second, third].map(it => it.send(Server.friends.list()).size) == [1, 1, 0]
  })
}

test "nobody befriends themselves" with scenarios, test_tabs {
  play(() => {
    ann = joined("ann")
    expect ann.open_tab("/invite/{link_of(ann)}").is_visible("This is your own link")
    expect ann.send(Server.friends.add(link_of(ann))) fails e and e.message.contains("your own")
  })
}

test "a link that has been replaced says so" with scenarios, test_tabs {
  play(() => {
    ann = joined("ann")
    old_code = link_of(ann)
    ann.open_tab("/friends").click("Replace it with a new link")
    tab = joined("bo").open_tab("/invite/{old_code}")
    expect tab.is_visible("That link no longer works. Ask your friend for a new one.")
  })
}

test "a friend who is removed can't come back by the same link" with scenarios, test_tabs {
  play(() => {
    (ann, bo) = (joined("ann"), joined("bo"))
    befriend(ann, bo)
    (code, tab) = (link_of(ann), ann.open_tab("/friends"))
    tab.click("Remove bo")
    tab.click("Remove them")
    expect tab.count(css("li p")) == 0 and bo.send(Server.friends.list()).is_empty()
    expect bo.send(Server.friends.add(code)) fails e and e.kind is :not_found
  })
}

test "nor can one who leaves just before they're removed" with scenarios, test_tabs {
  play(() => {
    (ann, bo) = (joined("ann"), joined("bo"))
    befriend(ann, bo)
    (code, tab) = (link_of(ann), ann.open_tab("/friends"))
    tab.click("Remove bo")
    tab.set_network(:late_request(1s))
    tab.click("Remove them")
    bo.send(Server.friends.remove(friend_id(bo, "ann")))
    wait(5s)
    expect bo.send(Server.friends.add(code)) fails e and e.kind is :not_found
  })
}

test "a member's link doesn't work while their account is disabled" with scenarios, test_tabs {
  play(() => {
    ((ann, ann_id), bo, admin) = (invited("ann"), joined("bo"), signed_in("admin"))
    code = link_of(ann)
    admin.send(Server.people.set_disabled(ann_id, true))
    expect bo.send(Server.friends.add(code)) fails e and e.kind is :not_found
    expect bo.open_tab("/invite/{code}")
      .is_visible("That link no longer works. Ask your friend for a new one.")

    admin.send(Server.people.set_disabled(ann_id, false))
    bo.open_tab("/invite/{code}").click("Be friends with ann")
    expect friend_id(bo, "ann") == ann_id
  })
}
