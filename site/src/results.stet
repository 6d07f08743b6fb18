// A finished game: the answer, who won, and how close everyone came.
import fields
import extra/data_table
import ../../share/game { Number }
import ../../share/scoring
import ../../src/board { Board }
import ./hero { Hero }
import ./place { Place }
import ./words

data RankedGuess { id: Text, seat: Int, place: Int, name: Text, guess: Int, miss: Int, points: Int }

RankedGuess is fields.Fields

// The players who guessed, closest first.
fn rank(board: Board, answer: Number) -> List<RankedGuess> {
  claim every player in board.players {
    if player.guess is some(guess) {
      any it in result { it.id == player.id and it.guess == guess }
    }
  }

  claim every ranked in result { is_fair(ranked, board, answer) }
  claim every ranked in result { ranked.points == earned(board, answer, ranked.guess) }
  claim every i in 1..result.size { result[i - 1].place <= result[i].place }

  guesses = board.players.filter_map(player => player.guess)
  var ranking = List<RankedGuess>()
  for seat, player in board.players {
    guess = player.guess else continue
    (place, miss) = (scoring.place(answer, guess, guesses), scoring.miss(answer, guess))
    points = scoring.points(answer, guess, board.players.map(it => it.guess))
    ranking.push(RankedGuess { id: player.id, seat, place, name: player.name, guess, miss, points })
  }

  ranking.sorted_by(ranked => ranked.place)
}

// It has a player's own name and guess, and is first exactly when nobody came closer.
spec fn is_fair(ranked: RankedGuess, board: Board, answer: Number) -> Bool {
  player = board.players.get(ranked.seat) else return false
  is_closest = every rival in board.players {
    if rival.guess is some(guess) { ranked.miss <= (guess - answer).abs() }
  }

  ranked.id == player.id
    and ranked.name == player.name
    and player.guess is some(own)
    and ranked.guess == own
    and ranked.miss == (own - answer).abs()
    and (ranked.place == 1) == is_closest
}

// A guess scores a point for each guess, itself included, that was no closer.
spec fn earned(board: Board, answer: Number, guess: Int) -> Int {
  board.players.count(rival => {
    rival.guess is some(other) and (other - answer).abs() >= (guess - answer).abs()
  })
}

fn verdict(ranking: [RankedGuess]) -> Text {
  best = ranking.first() else return "Nobody guessed."
  winners = ranking.filter(it => it.place == 1).map(it => it.name)
  verb = if winners.size == 1 { "wins" } else { "share the win" }
  margin = if best.miss == 0 { "exactly right" } else { "off by {best.miss.with_commas()}" }
  "{words.list(winners)} {verb}, {margin}."
}

pub view Results(board: Board, answer: Number) {
  live ranking = rank(board, answer)
  live absent = board.players.filter(player => player.guess is none).map(player => player.name)

  <div class="outcome">
    <Hero seats={@ranking.filter(it => it.place == 1).map(it => it.seat)}>
      <p class="eyebrow">"The wind was"</p>
      <p class="answer" class.long={answer >= 1_000_000}>{answer.with_commas()}</p>
      <h2 class="verdict">{verdict(@ranking)}</h2>
    </Hero>
    <div class="card stack guesses">
      <GuessTable ranking={@ranking} answer={answer} has_points={board.match_id is not none}/>
      if not @absent.is_empty() { <p class="muted">"{words.list(@absent)} didn't guess."</p> }
    </div>
  </div>
}

// A miss goes under its guess, unless it has a column and there's room for that. Only results.css
// knows the room, so it shows one or the other.
view GuessTable(ranking: List<RankedGuess>, answer: Number, has_points: Bool) {
  live columns = [
    data_table.column("name", "Player", sortable: false),
    data_table.column("guess", "Guess", sortable: false, numeric: true),
    if has_points {
      data_table.column("points", "Points", sortable: false, numeric: true)
    } else {
      data_table.column("miss", "Off by", sortable: false, numeric: true, cell_class: "miss-column")
    },
  ]
  live table = data_table.table(ranking, ranked => ranked.id, @columns)

  <data_table.Table table={@table} label="Final guesses" cards={false}>
    // A column's `cell_class` doesn't reach its heading.
    view header(index, column) {
      if column.field == "miss" {
        <th scope="col" class="numeric miss-column">{column.label}</th>
      } else {
        <data_table.Header table={@table} index={index} column={column}/>
      }
    }
    view cell(ranked, field) {
      match field {
        "name" => <RankedName ranked={ranked}/>
        "guess" => <GuessAndMiss ranked={ranked} answer={answer}/>
        "points" => <strong class="points">"{ranked.points}"</strong>
        "miss" => "{describe_miss(ranked, answer)}"
        else => "{@table.cell_text(ranked, field)}"
      }
    }
  </data_table.Table>
}

view RankedName(ranked: RankedGuess) {
  <div class="ranked">
    <Place place={ranked.place}/>
    " "
    <span class="name seat-{ranked.seat}">{ranked.name}</span>
  </div>
}

view GuessAndMiss(ranked: RankedGuess, answer: Number) {
  <div class="guess" class.long={max(ranked.guess, ranked.miss) >= 1_000_000_000}>
    "{ranked.guess.with_commas()} "
    <small class="muted miss-below">{describe_miss(ranked, answer)}</small>
  </div>
}

fn describe_miss(ranked: RankedGuess, answer: Number) -> Text {
  if ranked.miss == 0 { return "Exact" }
  "{ranked.miss.with_commas()} {if ranked.guess > answer { "over" } else { "under" }}"
}
