// A finished game: the answer, who won, and how close everyone came.
import fields
import extra/data_table
import ../../share/game { Number }
import ../../share/scoring
import ../../src/board { Board }
import ./chart { Chart }
import ./hero { Hero }
import ./match_news { StandingsSoFar }
import ./words

data Standing { id: Text, seat: Int, place: Int, name: Text, guess: Int, miss: Int, points: Int }

Standing is fields.Fields

// The players who guessed, closest first.
fn rank(board: Board, answer: Number) -> List<Standing> {
  claim every player in board.players {
    if player.guess is some(guess) {
      any it in result { it.id == player.id and it.guess == guess }
    }
  }

  claim every standing in result { is_fair(standing, board, answer) }
  claim every standing in result { standing.points == earned(board, answer, standing.guess) }
  claim every i in 1..result.size { result[i - 1].place <= result[i].place }

  guesses = board.players.filter_map(player => player.guess)
  var standings = List<Standing>()
  for seat, player in board.players {
    guess = player.guess else continue
    (place, miss) = (scoring.place(answer, guess, guesses), scoring.miss(answer, guess))
    points = scoring.points(answer, guess, board.players.map(it => it.guess))
    standings.push(Standing { id: player.id, seat, place, name: player.name, guess, miss, points })
  }

  standings.sorted_by(standing => standing.place)
}

// It has a player's own name and guess, and is first exactly when nobody came closer.
spec fn is_fair(standing: Standing, board: Board, answer: Number) -> Bool {
  player = board.players.get(standing.seat) else return false
  is_closest = every rival in board.players {
    if rival.guess is some(guess) { standing.miss <= (guess - answer).abs() }
  }

  standing.id == player.id
    and standing.name == player.name
    and player.guess is some(own)
    and standing.guess == own
    and standing.miss == (own - answer).abs()
    and (standing.place == 1) == is_closest
}

// A guess scores a point for each guess, itself included, that was no closer.
spec fn earned(board: Board, answer: Number, guess: Int) -> Int {
  board.players.count(rival => {
    rival.guess is some(other) and (other - answer).abs() >= (guess - answer).abs()
  })
}

fn verdict(standings: [Standing]) -> Text {
  best = standings.first() else return "Nobody guessed."
  winners = standings.filter(it => it.place == 1).map(it => it.name)
  verb = if winners.size == 1 { "wins" } else { "share the win" }
  margin = if best.miss == 0 { "exactly right" } else { "off by {best.miss.with_commas()}" }
  "{words.list(winners)} {verb}, {margin}."
}

pub view Results(board: Board, answer: Number) {
  live standings = rank(board, answer)
  live absent = board.players.filter(player => player.guess is none).map(player => player.name)

  <div class="outcome">
    <Hero seats={@standings.filter(it => it.place == 1).map(it => it.seat)}>
      <p class="eyebrow">"The wind was"</p>
      <p class="answer" class.long={answer >= 1_000_000}>{answer.with_commas()}</p>
      <h2 class="verdict">{verdict(@standings)}</h2>
    </Hero>
    <div class="card stack" class.has-miss-column={board.match_id is none}>
      <Standings standings={@standings} answer={answer} has_points={board.match_id is not none}/>
      if not @absent.is_empty() { <p class="muted">"{words.list(@absent)} didn't guess."</p> }
    </div>
  </div>
  if board.match_id is some(match_id) { <StandingsSoFar match_id={match_id}/> }
  <Chart players={board.players} wind={answer}/>
}

// The miss goes under the guess where points take its column, and where results.css finds no room
// for that column.
view Standings(standings: List<Standing>, answer: Number, has_points: Bool) {
  live columns = [
    data_table.column("name", "Player", sortable: false),
    data_table.column("guess", "Guess", sortable: false, numeric: true),
    if has_points {
      data_table.column("points", "Points", sortable: false, numeric: true)
    } else {
      data_table.column("miss", "Off by", sortable: false, numeric: true)
    },
  ]
  live table = data_table.table(standings, standing => standing.id, @columns)

  <data_table.Table table={@table} label="Final guesses" cards={false}>
    view cell(standing, field) {
      match field {
        "name" => <RankedName standing={standing}/>
        "guess" => <GuessAndMiss standing={standing} answer={answer}/>
        "points" => <strong class="points">"{standing.points}"</strong>
        else => "{describe_miss(standing, answer)}"
      }
    }
  </data_table.Table>
}

view RankedName(standing: Standing) {
  <div class="ranked">
    <Place place={standing.place}/>
    " "
    <span class="name seat-{standing.seat}">{standing.name}</span>
  </div>
}

view GuessAndMiss(standing: Standing, answer: Number) {
  <div class="guess" class.long={max(standing.guess, standing.miss) >= 1_000_000_000}>
    "{standing.guess.with_commas()} "
    <small class="muted">{describe_miss(standing, answer)}</small>
  </div>
}

pub view Place(place: Int) {
  <span class="badge" class.warning={place == 1}>{words.ordinal(place)}</span>
}

fn describe_miss(standing: Standing, answer: Number) -> Text {
  if standing.miss == 0 { return "Exact" }
  "{standing.miss.with_commas()} {if standing.guess > answer { "over" } else { "under" }}"
}
