// The form in which a host chooses a parent and a toddler.
import router
import widgets/toasts
import ../../share/member { Member }
import ../../src/hosting

// Starts a duel and goes to it.
pub fn start_duel(parent_id: Text, toddler_id: Text) {
  started = await Server.hosting.start(parent_id, toddler_id)
  if not started.is_new { toasts.show("That duel has already begun, so here it is.") }
  router.push("/duels/{started.id}")
}

// The first candidate is the user.
pub view HostForm(candidates: [Member]) {
  <div class="card stack">
    <h2>"Host a duel"</h2>
    if candidates is [user, friend, ..] {
      <p class="muted">"Pair two friends and watch, or take a seat yourself."</p>
      <PairingForm key={user.id} candidates={candidates} user={user} friend={friend}/>
    } else {
      <p class="muted">"It takes two to argue about bedtime, so add a friend first."</p>
      <a class="button primary" href="/friends">"Add a friend"</a>
    }
  </div>
}

view PairingForm(candidates: [Member], user: Member, friend: Member) {
  // This keeps the first suggestion, so that a new friend doesn't take the seat unnoticed.
  var suggested_id = friend.id

  // allow(unchecked-edit): The fields only suggest a pairing, and replace nothing.
  <form on.submit={await start_duel(form)}>
    <SeatPicker label="Parent" candidates={candidates} name="parent_id" value={user.id}/>
    <SeatPicker label="Toddler" candidates={candidates} name="toddler_id" value={@suggested_id}/>
    <button class="primary">"Start bedtime"</button>
  </form>
}

view SeatPicker(label: Str, candidates: [Member], ...select) {
  <label>
    {label}
    <select ...>
      for i, member in candidates key member.id {
        <option value={member.id}>
          if i == 0 { "{member.name} (you)" } else { {member.name} }
        </option>
      }
    </select>
  </label>
}
