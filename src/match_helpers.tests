// The match that most scenes play. Quinn opens it, and Ann, Bo and Cy join in that order.
import test_tabs { BrowserTab }
import server/scenarios { TestClient }
import ../share/game { Number, QuestionsEach }
import ./account { joined_as }
import ./helpers { hang_all, play_out, usual_names }
import ./match_lobby
import ./match_turns
import ./moves
import ./scoreboard { Scoreboard }
import ./screen_helpers { muted }
import ./turns

pub data Evening {
  id: Text,
  code: Text,
  quinn: TestClient,
  ann: TestClient,
  bo: TestClient,
  cy: TestClient,
}

pub fn gathered_match(questions_each: QuestionsEach = 1, names: [Str] = usual_names) -> Evening {
  quinn = joined_as("Quinn", names[0])
  id = quinn.send(Server.match_lobby.open(questions_each))
  code = copy quinn.send(Server.scoreboard.show(id)).code
  (ann, bo, cy) = (joined_as("Ann", names[1]), joined_as("Bo", names[2]), joined_as("Cy", names[3]))
  enroll(quinn, id, [ann, bo, cy])
  Evening { id, code, quinn, ann, bo, cy }
}

pub fn Evening.everyone(self) -> List<TestClient> { [@quinn, @ann, @bo, @cy] }

pub fn Evening.seen_by(self, person: TestClient) -> Scoreboard {
  person.send(Server.scoreboard.show(@id))
}

pub fn Evening.names(self) -> List<Text> { @seen_by(@quinn).members.map(it => it.name) }

pub fn Evening.id_of(self, name: Str) -> Text {
  @seen_by(@quinn).members.first_where(it => it.name == name)?.id else panic("not a member")
}

pub fn Evening.open(self, person: TestClient) -> BrowserTab {
  muted(person.open_tab("/matches/{@id}"))
}

// The others join any match, by the code that its host sees.
pub fn enroll(host: TestClient, id: Str, others: [TestClient]) {
  code = copy host.send(Server.scoreboard.show(id)).code
  for person in others { _ = person.send(Server.match_lobby.join(code)) }
}

// Starts a match with whoever has joined it.
pub fn start_match(host: TestClient, id: Str) {
  member_ids = host.send(Server.scoreboard.show(id)).members.map(it => it.id)
  host.send(Server.match_lobby.start(id, member_ids))
}

pub fn started_match(questions_each: QuestionsEach = 1, names: [Str] = usual_names) -> Evening {
  evening = gathered_match(questions_each, names)
  start_match(evening.quinn, evening.id)
  evening
}

// Asks in whichever turn it is, and returns the game's id.
pub fn Evening.ask(self, asker: TestClient, answer: Number, question: Str = "How many?") -> Text {
  turn = @seen_by(asker).turn?.number else 0
  asker.send(Server.match_turns.ask(@id, turn, question, answer))
}

// Who asks now and next, as Bo sees it.
pub fn Evening.askers(self) -> List<Text> {
  turn = copy @seen_by(@bo).turn else return []
  [some(turn.asker), turn.next_asker].filter_map(it => it)
}

// Quinn's, Ann's, Bo's and Cy's totals, which all four have to see alike.
pub fn Evening.totals(self) -> List<Int> {
  seen = @everyone().map(person => @seen_by(person).members.map(it => it.total))
  expect seen.all(it => it == seen[0])
  seen[0]
}

pub fn Evening.places(self) -> List<Int> { @seen_by(@quinn).members.map(it => it.place) }

// The points in each game that's listed for someone, as in "Quinn 3, Ann 2".
pub fn Evening.points_seen_by(self, person: TestClient) -> List<Text> {
  @seen_by(person).games.map(game => game.scores.map(it => "{it.name} {it.points}").join(", "))
}

// These three play the first, second and third game of one evening, and return that game's id.

pub fn Evening.play_quinns_game(self) -> Text {
  id = @ask(@quinn, 84, "How many steps?")
  play_out(id, [(@ann, 80), (@bo, 90), (@cy, 84)])
  id
}

pub fn Evening.play_anns_game(self) -> Text {
  id = @ask(@ann, 10, "How many mugs?")
  play_out(id, [(@quinn, 8), (@bo, 12), (@cy, 20)])
  id
}

// Cy doesn't guess.
pub fn Evening.play_bos_game(self) -> Text {
  id = @ask(@bo, 500, "How many pages?")
  hang_all(id, [@quinn, @ann, @cy])
  @quinn.send(Server.moves.guess(id, 100))
  @ann.send(Server.moves.guess(id, 499))
  @bo.send(Server.turns.end_early(id, :guessing))
  id
}

// Passes or skips whichever turn it is.
pub fn Evening.skip(self, person: TestClient) {
  person.send(Server.match_turns.skip(@id, @seen_by(person).turn?.number else 0))
}

pub fn Evening.drop(self, person: TestClient, name: Str) {
  person.send(Server.match_turns.drop(@id, @id_of(name)))
}

pub fn Evening.winners(self) -> List<Text> {
  shown = @seen_by(@quinn)
  shown.members.filter(it => shown.winner_ids.has(it.id)).map(it => it.name)
}
