// A member's friends.
import avatar { Avatar }
import ../../src/friends
import ./layout { Shell }

view FriendsScreen() at "/" in Shell {
  live my_friends = await Server.friends.list()

  <title>"Friends"</title>
  <main class="flow narrow">
    <h1>"Friends"</h1>
    if @my_friends.is_empty() { <p class="empty">"No friends here yet."</p> }
    <ul class="list">
      for friend in @my_friends {
        <li><Avatar name={friend.name}/><p>{friend.name}</p></li>
      }
    </ul>
  </main>
}
