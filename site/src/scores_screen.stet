// The standings among the people that a member has played or hosted, and their past duels.
import avatar { Avatar }
import fields { Fields }
import extra/data_table { column }
import widgets/relative_time { RelativeTime }
import ../../share/bedtime { Ending }
import ../../share/cast { Cast }
import ../../src/scores { PastDuel, Standing }
import ./layout { Shell }

view ScoresScreen() at "/scores" in Shell {
  live recent = await Server.scores.recent()

  <title>"Scores"</title>
  <main class="flow">
    <hgroup>
      <h1>"The sticker chart"</h1>
      <p>"From the duels that you've played or hosted, up to the latest 200."</p>
    </hgroup>
    <Standings standings={@recent.standings}/>
    <h2>"Past bedtimes"</h2>
    <PastDuels past={@recent.past}/>
  </main>
}

view Standings(standings: List<Standing>) {
  live columns = [
    column("player.name", "Player"),
    column("wins", "Wins"),
    column("meltdowns", "Meltdowns"),
    column("points", "Treat points"),
    column("played", "Played"),
  ]
  live table =
    data_table.table(standings, standing => standing.player.id, @columns, is_paged: false)

  <data_table.Table
    table={@table}
    label="Standings"
    empty="Finish a duel to get on the chart."
    class="standings"
    style.max-height="60vh"
  >
    view cell(standing, field) {
      match field {
        "player.name" => <span class="row">
          <Avatar name={Str(standing.player.name)}/><b>{standing.player.name}</b>
        </span>
        "wins" => <span class="wins">
          <span class="stickers" aria-hidden="true">{"★".repeat(min(standing.wins, 10))}</span>
          <b>{standing.wins}</b>
        </span>
        else => <span class="figure">"{@table.cell_text(standing, field)}"</span>
      }
    }
  </data_table.Table>
}

pub data PastRow {
  id: Text,
  players: Text,
  outcome: Text,
  is_meltdown: Bool,
  points: Int,
  minutes: Int,
  ended_at: Moment,
}

pub PastRow is Fields

pub fn PastRow.new(duel: PastDuel) -> PastRow {
  PastDuel { id, cast, ending, points, minutes, ended_at } = duel
  PastRow {
    id,
    players: cast.title(verb: "put"),
    outcome: outcome_text(cast, ending),
    is_meltdown: ending is :decided(:meltdown),
    points,
    minutes,
    ended_at,
  }
}

fn outcome_text(cast: Cast, ending: Ending) -> Text {
  match (ending, ending.winner()) {
    (:decided(_), some(winner)) => "{cast.player(winner).name} won"
    (:decided(_), none) => "Both lost"
    (:given_up(loser), _) => "{cast.player(loser).name} gave up"
    (:abandoned(loser), _) => "{cast.player(loser).name} never came back"
    (:called_off, _) => "Called off"
  }
}

view PastDuels(past: List<PastDuel>) {
  live columns = [
    column("players", "Duel"),
    column("outcome", "Outcome"),
    column("points", "Treat points"),
    column("minutes", "Minutes"),
    column("ended_at", "Ended"),
  ]
  live rows = past.map(PastRow.new)
  live table = data_table.table(@rows, row => row.id, @columns)

  <data_table.Table
    table={@table}
    label="Past bedtimes"
    empty="No duel has ended yet."
    class="past"
  >
    view cell(row, field) {
      match field {
        "players" => <a class="row-link" href="/duels/{row.id}">{row.players}</a>
        "outcome" => <span class="badge" class.danger={row.is_meltdown}>{row.outcome}</span>
        "ended_at" => <RelativeTime at={row.ended_at} is_past={true}/>
        else => <span class="figure">"{@table.cell_text(row, field)}"</span>
      }
    }
  </data_table.Table>
  if @table.page_count > 1 { <data_table.Footer table={@table}/> }
}
