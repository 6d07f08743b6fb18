// Setting up a game at any stage.
import test_tabs { BrowserTab }
import server/scenarios { TestClient }
import ../share/game { Number }
import ../share/stage { Round, rounds }
import ./account { joined_as }
import ./board { Board }
import ./games
import ./lobby
import ./moves
import ./screen_helpers { muted }
import ./turns

// ## Any game

pub fn code_of(person: TestClient, id: Str) -> Text { copy person.send(Server.board.show(id)).code }

// The players join by the code that the quizmaster sees.
pub fn seat(quizmaster: TestClient, id: Str, players: [TestClient]) {
  code = code_of(quizmaster, id)
  for player in players { _ = player.send(Server.lobby.join(code)) }
}

// The names of a game's players, as that person sees them.
pub fn seated(person: TestClient, game_id: Str) -> List<Text> {
  person.send(Server.board.show(game_id)).players.map(it => it.name)
}

// Starts a game with whoever has joined it.
pub fn start_game(quizmaster: TestClient, id: Str) {
  player_ids = quizmaster.send(Server.board.show(id)).players.map(player => player.id)
  quizmaster.send(Server.turns.start(id, player_ids))
}

// Plays the three rounds, with everyone's chimes at 10, 30 and 50.
pub fn hang_all(id: Str, players: [TestClient]) {
  for round in rounds {
    for player in players {
      player.send(Server.moves.hang(id, round, [10, 30, 50][round - 1]))
    }
  }
}

// Plays a game that has just started to its reveal.
pub fn play_out(id: Str, guessers: [(TestClient, Number)]) {
  hang_all(id, guessers.map(it => it.0))
  for (player, guess) in guessers { player.send(Server.moves.guess(id, guess)) }
}

// ## The game that most scenes play
// Quinn asks, the answer is 84, and Ann, Bo and Cy join. `names` gives those four other names.

pub const usual_names: [Str] = ["Quinn", "Ann", "Bo", "Cy"]

pub data Party {
  id: Text,
  code: Text,
  quinn: TestClient,
  ann: TestClient,
  bo: TestClient,
  cy: TestClient,
}

pub fn gathered(
  names: [Str] = usual_names,
  question: Str = "How many steps are there in my building?",
) -> Party {
  quinn = joined_as("Quinn", names[0])
  id = quinn.send(Server.games.ask(none, question, 84))
  (ann, bo, cy) = (joined_as("Ann", names[1]), joined_as("Bo", names[2]), joined_as("Cy", names[3]))
  seat(quinn, id, [ann, bo, cy])
  Party { id, code: code_of(quinn, id), quinn, ann, bo, cy }
}

// A game that has started, and has had that many rounds.
pub fn after_rounds(count: Int, names: [Str] = usual_names) -> Party {
  party = gathered(names)
  party.start_and_play(count)
  party
}

pub fn finished(guesses: [Number], names: [Str] = usual_names) -> Party {
  party = after_rounds(3, names)
  party.guess(guesses)
  party
}

pub fn Party.players(self) -> List<TestClient> { [@ann, @bo, @cy] }

pub fn Party.seen_by(self, person: TestClient) -> Board { person.send(Server.board.show(@id)) }

pub fn Party.id_of(self, name: Str) -> Text {
  @seen_by(@quinn).players.first_where(it => it.name == name)?.id else panic("not a player")
}

pub fn Party.open(self, person: TestClient) -> BrowserTab { muted(person.open_tab("/games/{@id}")) }

// Where Ann, Bo and Cy hang their chimes in each round. The last are just around the answer.
const chimes: List<List<Number>> = [[50, 120, 30], [100, 70, 60], [83, 85, 84]]

pub fn Party.play_round(self, round: Round) {
  for i, player in @players() {
    player.send(Server.moves.hang(@id, round, chimes[round - 1][i]))
  }
}

pub fn Party.start_and_play(self, round_count: Int) {
  start_game(@quinn, @id)
  for round in rounds[..round_count] { @play_round(round) }
}

pub fn Party.numbers_seen_by(self, person: TestClient) -> List<Number> {
  @seen_by(person).players.flat_map(player => player.chimes.filter_map(chime => chime.number))
}

// The final guesses are Ann's, Bo's and Cy's, for as many as there are.
pub fn Party.guess(self, guesses: [Number]) {
  for i, number in guesses { @players()[i].send(Server.moves.guess(@id, number)) }
}
