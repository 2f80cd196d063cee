// The first screen has the duels that are going on, and the form that starts another.
import icons { Icon }
import widgets/relative_time { RelativeTime }
import ../../share/secrets { treats_to_win }
import ../../src/hosting
import ../../src/lobby { Summary }
import ../../src/scores { PastDuel }
import ./bedroom { Bedroom }
import ./host_form { HostForm }
import ./layout { Shell }
import ./scores_screen { PastRow }
import ./treat_views { minutes_text }
import ./wait_views { RefreshAtDeadline, warning_text }

view HomeScreen() at "/" in Shell {
  live duels = await Server.lobby.running()
  live results = await Server.scores.latest_results()
  live candidates = await Server.hosting.candidates()

  <RefreshAtDeadline waits={@duels.map(duel => duel.wait.value)}/>
  <main class="flow">
    <hgroup>
      <h1>"Tonight's duels"</h1>
      <p>"One of you wants lights out. The other wants just one more story."</p>
    </hgroup>
    <div class="columns home">
      <div class="wide stack">
        if @duels.is_empty() {
          <div class="empty">
            <Icon name={icons.moon_star}/>
            <h2>"All quiet upstairs"</h2>
            <p>"Duels that you host or play in will appear here."</p>
          </div>
        }
        <ul class="duels">
          for duel in @duels { <DuelCard duel={duel}/> }
        </ul>
        if not @results.is_empty() { <LatestResults results={@results}/> }
      </div>
      <HostForm candidates={@candidates}/>
    </div>
  </main>
}

view DuelCard(duel: Summary) {
  <li>
    <a class="card duel" class.own-move={duel.is_own_move} href="/duels/{duel.id}">
      <Bedroom mood={:lively} points={duel.points} minutes={duel.minutes}/>
      <div class="details">
        if duel.is_own_move {
          <span class="badge primary">"Your move"</span>
        } else {
          <span class="badge">"Waiting for the {duel.turn.name}"</span>
        }
        <h2>{duel.cast.title()}</h2>
        <p>"{duel.points} of {treats_to_win} treats in {minutes_text(duel.minutes)}"</p>
        if duel.wait.value.claim_warning is some(start) and duel.side is some(side) {
          opponent = duel.cast.player(side.other())
          <p class="warning">{warning_text(start, duel.is_own_move, opponent.name)}</p>
        }
        <small class="muted">
          if duel.side is some(side) { "You're the {side.name}" } else { "You're hosting" }
          " · "
          <RelativeTime at={duel.moved_at} is_past={true}/>
        </small>
      </div>
    </a>
  </li>
}

view LatestResults(results: [PastDuel]) {
  <h2>"Latest results"</h2>
  <ul class="list results">
    for row in results.map(PastRow.new) key row.id {
      <li>
        <div>
          <a href="/duels/{row.id}">{row.players}</a>
          <small><RelativeTime at={row.ended_at} is_past={true}/></small>
        </div>
        <span class="badge" class.danger={row.is_meltdown}>{row.outcome}</span>
      </li>
    }
  </ul>
}
