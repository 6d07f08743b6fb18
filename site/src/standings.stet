// A match's standings, and its winners once it has ended.
import fields
import extra/data_table
import ../../src/scoreboard { Scoreboard }
import ./own_mark { OwnMark }
import ./place { Place }
import ./words

data Row { id: Text, place: Int, name: Text, is_me: Bool, has_left: Bool, total: Int }

Row is fields.Fields

pub view MatchStandings(shown: Scoreboard) {
  live rows = shown.members.sorted_by(it => it.place).map(it => {
    Row {
      id: it.id,
      place: it.place,
      name: it.name,
      is_me: it.is_me,
      has_left: it.has_left,
      total: it.total,
    }
  })

  live columns = [
    data_table.column("name", "Member", sortable: false),
    data_table.column("total", "Total", sortable: false, numeric: true),
  ]
  live table = data_table.table(@rows, row => row.id, @columns)

  <div class="card stack standings">
    <h2>"Standings"</h2>
    <data_table.Table table={@table} label="Standings" cards={false}>
      view cell(row, field) {
        if field == "total" {
          <strong class="total">"{row.total}"</strong>
        } else {
          <div class="member">
            <Place place={row.place}/>
            " "
            <span class="name">
              {row.name}
              if row.is_me { <OwnMark/> }
              if row.has_left { " " <span class="badge">"Left"</span> }
            </span>
          </div>
        }
      }
    </data_table.Table>
  </div>
}

pub fn verdict(shown: Scoreboard) -> Text {
  winners = shown.members.filter(it => shown.winner_ids.has(it.id))
  best = winners.first() else return "No game was finished, so nobody wins."
  verb = if winners.size == 1 { "wins the match" } else { "share the win" }
  "{words.list(winners.map(it => it.name))} {verb}, on {best.total.with_noun("point", "points")}."
}
