// The game that most scenes play. Quinn asks, the answer is 84, and Ann, Bo and Cy join.
import test_tabs { BrowserTab }
import server/scenarios { TestClient }
import ./account { joined }
import ./board { Board }
import ./games
import ./lobby

pub data Party {
  id: Text,
  code: Text,
  quinn: TestClient,
  ann: TestClient,
  bo: TestClient,
  cy: TestClient,
}

pub fn gathered() -> Party {
  quinn = joined("Quinn")
  id = quinn.send(Server.games.ask("How many steps are there in my building?", 84))
  code = copy quinn.send(Server.board.show(id)).code
  party = Party { id, code, quinn, ann: joined("Ann"), bo: joined("Bo"), cy: joined("Cy") }
  for player in party.players() { _ = player.send(Server.lobby.join(code)) }
  party
}

pub fn Party.players(self) -> List<TestClient> { [@ann, @bo, @cy] }

pub fn Party.seen_by(self, person: TestClient) -> Board { person.send(Server.board.show(@id)) }

pub fn Party.id_of(self, name: Str) -> Text {
  @seen_by(@quinn).players.first_where(it => it.name == name)?.id else panic("not a player")
}

pub fn Party.open(self, person: TestClient) -> BrowserTab { person.open_tab("/games/{@id}") }
