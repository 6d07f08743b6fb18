// The game that most scenes play. Quinn asks, the answer is 84, and Ann, Bo and Cy join.
import test_tabs { BrowserTab }
import server/scenarios { TestClient }
import ../share/game { Number }
import ../share/stage { Round, rounds }
import ./account { joined_as }
import ./board { Board }
import ./games
import ./lobby
import ./moves
import ./turns

pub data Party {
  id: Text,
  code: Text,
  quinn: TestClient,
  ann: TestClient,
  bo: TestClient,
  cy: TestClient,
}

pub fn gathered(
  names: [Str] = ["Quinn", "Ann", "Bo", "Cy"],
  question: Str = "How many steps are there in my building?",
) -> Party {
  quinn = joined_as("Quinn", names[0])
  id = quinn.send(Server.games.ask(none, question, 84))
  code = copy quinn.send(Server.board.show(id)).code
  (ann, bo, cy) = (joined_as("Ann", names[1]), joined_as("Bo", names[2]), joined_as("Cy", names[3]))
  party = Party { id, code, quinn, ann, bo, cy }
  for player in party.players() { _ = player.send(Server.lobby.join(code)) }
  party
}

pub fn Party.players(self) -> List<TestClient> { [@ann, @bo, @cy] }

pub fn Party.seen_by(self, person: TestClient) -> Board { person.send(Server.board.show(@id)) }

pub fn Party.id_of(self, name: Str) -> Text {
  @seen_by(@quinn).players.first_where(it => it.name == name)?.id else panic("not a player")
}

// A test that presses anything with the sound on needs Chromium, which is slower.
pub fn muted(tab: BrowserTab) -> BrowserTab {
  tab.store(:device, "muted", "true")
  tab
}

pub fn Party.open(self, person: TestClient) -> BrowserTab { muted(person.open_tab("/games/{@id}")) }

// Where Ann, Bo and Cy hang their chimes in each round. The last are just around the answer.
const chimes: List<List<Number>> = [[50, 120, 30], [100, 70, 60], [83, 85, 84]]

pub fn Party.play_round(self, round: Round) {
  for seat, player in @players() {
    player.send(Server.moves.hang(@id, round, chimes[round - 1][seat]))
  }
}

// Starts a game with whoever has joined it.
pub fn start_game(quizmaster: TestClient, id: Str) {
  player_ids = quizmaster.send(Server.board.show(id)).players.map(player => player.id)
  quizmaster.send(Server.turns.start(id, player_ids))
}

// A game that has started, and has had that many rounds.
pub fn after_rounds(count: Int) -> Party {
  party = gathered()
  start_game(party.quinn, party.id)
  for round in rounds[..count] { party.play_round(round) }
  party
}

pub fn Party.numbers_seen_by(self, person: TestClient) -> List<Number> {
  @seen_by(person).players.flat_map(player => player.chimes.filter_map(chime => chime.number))
}

// The final guesses are Ann's, Bo's and Cy's, for as many as there are.
pub fn Party.guess(self, guesses: [Number]) {
  for seat, number in guesses { @players()[seat].send(Server.moves.guess(@id, number)) }
}

pub fn finished(guesses: [Number]) -> Party {
  party = after_rounds(3)
  party.guess(guesses)
  party
}

// The names of a game's players, as that person sees them.
pub fn seated(person: TestClient, game_id: Str) -> List<Text> {
  person.send(Server.board.show(game_id)).players.map(it => it.name)
}
