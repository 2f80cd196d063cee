import test_tabs { css, open_tab }
import server/scenarios { TestClient, becomes_true, wait }
import ./account { join_by_form, joined, signed_in }
import ./main { play }
import ./people { invited }

fn link_of(member: TestClient) -> Text {
  if member.send(Server.friends.my_link()) is none { member.send(Server.friends.make_link()) }
  member.send(Server.friends.my_link()) else panic("it has just been made")
}

pub fn befriend(member: TestClient, other: TestClient) {
  other.send(Server.friends.add(link_of(member)))
}

pub fn friend_id(member: TestClient, name: Str) -> Text {
  member.send(Server.friends.list()).first_where(it => it.name == name)?.id else panic("no friend")
}

test "a newcomer has no friends yet, and a sign-out clears every tab" with scenarios, test_tabs {
  play(() => {
    tab = open_tab("/friends")
    join_by_form(tab, "ann")
    expect tab.has_text(css(".empty"), "No friends here yet")
    open_tab("/").click("Sign out")
    expect tab.is_visible("Sign in") and not tab.is_visible("ann")
  })
}

test "someone with no account opens a link, joins, and becomes a friend" with scenarios, test_tabs {
  play(() => {
    ann = joined("ann").open_tab("/friends")
    ann.click("Make a link")
    ann.click("Copy")
    link = ann.copied() else ""
    expect link.starts_with("http") and link == ann.value("Your link")

    bo = open_tab("/invite/{link.cut_last('/').1 else ""}", browser: "phone")
    join_by_form(bo, "bo")
    bo.click("Be friends with ann")
    expect bo.texts(css("li p")) == ["ann"]
    expect becomes_true(2s, () => ann.texts(css("li p")) == ["bo"])
  })
}

test "friends are listed once, by name, and their own friends aren't" with scenarios, test_tabs {
  play(() => {
    (ann, zed, bo) = (joined("ann"), joined("Zed"), joined("bo"))
    for other in [copy zed, copy bo, zed] { befriend(ann, other) }
    expect ann.open_tab("/friends").texts(css("li p")) == ["bo", "Zed"]
    expect bo.open_tab("/friends").texts(css("li p")) == ["ann"]
  })
}

test "nobody befriends themselves" with scenarios, test_tabs {
  play(() => {
    ann = joined("ann")
    expect ann.open_tab("/invite/{link_of(ann)}").is_visible("This is your own link")
    expect ann.send(Server.friends.add(link_of(ann))) fails e and e.message.contains("your own")
  })
}

test "a link that has been replaced says so" with scenarios, test_tabs {
  play(() => {
    ann = joined("ann")
    old_code = link_of(ann)
    ann.open_tab("/friends").click("Replace it with a new link")
    tab = joined("bo").open_tab("/invite/{old_code}")
    expect tab.is_visible("That link no longer works. Ask your friend for a new one.")
  })
}

test "a friend who is removed can't come back by the same link" with scenarios, test_tabs {
  play(() => {
    (ann, bo) = (joined("ann"), joined("bo"))
    befriend(ann, bo)
    (code, tab) = (link_of(ann), ann.open_tab("/friends"))
    tab.click("Remove bo")
    tab.click("Remove them")
    expect tab.count(css("li p")) == 0 and bo.send(Server.friends.list()).is_empty()
    expect bo.send(Server.friends.add(code)) fails e and e.kind is :not_found
  })
}

test "nor can one who leaves just before they're removed" with scenarios, test_tabs {
  play(() => {
    (ann, bo) = (joined("ann"), joined("bo"))
    befriend(ann, bo)
    (code, tab) = (link_of(ann), ann.open_tab("/friends"))
    tab.click("Remove bo")
    tab.set_network(:late_request(1s))
    tab.click("Remove them")
    bo.send(Server.friends.remove(friend_id(bo, "ann")))
    wait(5s)
    expect bo.send(Server.friends.add(code)) fails e and e.kind is :not_found
  })
}

test "a member's link doesn't work while their account is disabled" with scenarios, test_tabs {
  play(() => {
    ((ann, ann_id), bo, admin) = (invited("ann"), joined("bo"), signed_in("admin"))
    code = link_of(ann)
    admin.send(Server.people.set_disabled(ann_id, true))
    expect bo.send(Server.friends.add(code)) fails e and e.kind is :not_found
    expect bo.open_tab("/invite/{code}")
      .is_visible("That link no longer works. Ask your friend for a new one.")

    admin.send(Server.people.set_disabled(ann_id, false))
    bo.open_tab("/invite/{code}").click("Be friends with ann")
    expect friend_id(bo, "ann") == ann_id
  })
}
