// The user's finished games and matches, each of which leads back to its results.
import extra/data_table { DataTable }
import widgets/relative_time { RelativeTime }
import ../../src/history { PastGame }
import ../../src/match_list { PastMatch }
import ./layout { Shell }
import ./place { Place }
import ./words

view HistoryScreen() at "/history" in Shell {
  live past = await Server.history.mine()
  live past_matches = await Server.match_list.past()

  <title>"Past storms"</title>
  <main class="flow">
    <h1>"Past storms"</h1>
    if not @past_matches.is_empty() {
      <h2>"Matches"</h2>
      <div class="past-matches"><PastMatches matches={@past_matches}/></div>
      <h2>"Games"</h2>
    }
    if @past.is_empty() {
      <p class="empty">"Each game that you finish will be kept here, with its chart."</p>
    } else {
      <dl class="stats">
        <div><dt>"Played"</dt><dd>"{@past.count(game => not game.is_quizmaster)}"</dd></div>
        <div><dt>"Won"</dt><dd>"{@past.count(game => game.place == 1)}"</dd></div>
        <div>
          <dt>"Exactly right"</dt><dd>"{@past.count(game => game.guess == game.answer)}"</dd>
        </div>
        <div><dt>"Asked"</dt><dd>"{@past.count(game => game.is_quizmaster)}"</dd></div>
      </dl>
      <PastGames games={@past}/>
    }
  </main>
}

view PastGames(games: List<PastGame>) {
  live columns = [
    data_table.column("question", "Question"),
    data_table.column("quizmaster", "Quizmaster"),
    data_table.column("ended_at", "Ended", searchable: false),
    data_table.column("answer", "Answer", numeric: true),
    data_table.column("guess", "Your guess", numeric: true),
    data_table.column("place", "Place", numeric: true),
  ]
  live table = data_table.table(games, game => game.id, @columns, default_sort: "-ended_at")

  <DataTable table={@table} label="Past games">
    view cell(game, field) {
      match field {
        "question" => <a class="row-link" href="/games/{game.id}">{game.question}</a>
        "ended_at" => <RelativeTime at={game.ended_at} is_past={true}/>
        "answer" => "{game.answer.with_commas()}"
        "guess" => "{game.guess?.with_commas() else "–"}"
        "place" => if game.place is some(place) { <Place place={place}/> } else { "–" }
        else => "{@table.cell_text(game, field)}"
      }
    }
  </DataTable>
}

view PastMatches(matches: List<PastMatch>) {
  live columns = [
    data_table.column("id", "Match", sortable: false),
    data_table.column("winners", "Won by", sortable: false),
    data_table.column("ended_at", "Ended"),
    data_table.column("total", "Your total", numeric: true),
    data_table.column("place", "Your place", numeric: true),
  ]
  live table = data_table.table(matches, past => past.id, @columns, default_sort: "-ended_at")

  <data_table.Table table={@table} label="Past matches">
    view cell(past, field) {
      match field {
        "id" => <a class="row-link" href="/matches/{past.id}">
          {words.match_name(past.questions_each)}
        </a>
        "winners" => "{words.list(past.winners)}"
        "ended_at" => <RelativeTime at={past.ended_at} is_past={true}/>
        "place" => <Place place={past.place}/>
        else => "{@table.cell_text(past, field)}"
      }
    }
  </data_table.Table>
  if @table.page_count > 1 { <data_table.Footer table={@table}/> }
}
