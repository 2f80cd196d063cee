// A member's friends, the link that makes more, and the screen that the link opens.
import avatar { Avatar }
import browser { window }
import icons { Icon }
import router
import widgets/dialog
import widgets/toasts
import ../../share/member { Member }
import ../../src/friends
import ./layout { Shell }

view FriendsScreen() at "/friends" in Shell {
  live my_friends = await Server.friends.list()
  live code = await Server.friends.my_link()

  <title>"Friends"</title>
  <main class="flow narrow">
    <hgroup>
      <h1>"Friends"</h1>
      <p>"You can pair any two of them in a duel, or take one on yourself."</p>
    </hgroup>
    <div class="card stack">
      <h2>"Add a friend"</h2>
      <p class="muted">"Send them your link. Anyone who has it can become your friend."</p>
      if @code is some(code) {
        <OwnLink code={code}/>
      } else {
        <button class="primary" on.click={await Server.friends.make_link()}>
          <Icon name={icons.link}/>"Make a link"
        </button>
      }
    </div>
    if @my_friends.is_empty() { <p class="empty">"No friends here yet."</p> }
    <ul class="list" tabindex="-1">
      for friend in @my_friends { <FriendRow friend={friend}/> }
    </ul>
  </main>
}

view OwnLink(code: Str) {
  var origin = ""
  live link = "{@origin}/invite/{code}"

  // The server draws the first screen, and doesn't know the address that the browser used.
  task find_origin { @origin = window.location.origin }

  fn copy_link() {
    if await Clipboard.write(@link) {
      toasts.show("Copied. Now send it to a friend.", kind: :success)
    } else {
      toasts.show("Your browser wouldn't copy it. Select the link and copy it.", kind: :error)
    }
  }

  <div class="row own-link">
    <input aria-label="Your link" readonly value={@link}/>
    <button class="primary" on.click={await copy_link()}>"Copy"</button>
  </div>
  <p>
    <button class="link" on.click={await Server.friends.make_link()}>
      "Replace it with a new link"
    </button>
  </p>
}

view FriendRow(friend: Member) {
  fn remove() {
    is_sure = await dialog.confirm(
      "Remove {friend.name}?",
      detail: "Your duels stay. Your link stops working, so that they can't use it to come back.",
      accept: "Remove them",
      is_destructive: true,
    )
    if is_sure { await Server.friends.remove(friend.id) }
  }

  <li>
    // So that the initials of "Sam (2)" are S2, and not S and a bracket.
    <Avatar name={Str(friend.name).replace("(", "")}/>
    <p>{friend.name}</p>
    <button class="ghost" aria-label="Remove {friend.name}" on.click={await remove()}>
      "Remove"
    </button>
  </li>
}

view InviteScreen(code: Text) at "/invite/{code}" in Shell {
  live inviter = await Server.friends.inviter(code)

  <title>"An invitation"</title>
  <main class="flow narrow">
    <div class="card stack invitation">
      match @inviter.relation {
        :stranger => {
          <h1>"{@inviter.name} wants to play"</h1>
          <p>
            "Friends can put each other in bedtime duels. They'll see your name, but not your email."
          </p>
          <button
            class="primary"
            on.click={
              await Server.friends.add(code)
              router.push("/friends")
            }
          >
            "Be friends with {@inviter.name}"
          </button>
        }
        :friend => {
          <h1>"You and {@inviter.name} are friends"</h1>
          <a href="/">"Go to your duels"</a>
        }
        :yourself => {
          <h1>"This is your own link"</h1>
          <p>"Send it to someone that you'd like to play with."</p>
        }
      }
    </div>
  </main>
}
