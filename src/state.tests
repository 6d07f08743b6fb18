// These tests break each rule in rules.stet on purpose. The mutations never do, so nothing else
// would notice if a rule were weakened or removed.
import ../share/stage { MatchStage }

fn quinns_game() -> Game {
  Game {
    code: "BCDFGHJK",
    quizmaster_id: "quinn",
    question: "How many steps?",
    asked_at: Moment.epoch(),
    stage_began: Moment.epoch(),
  }
}

// Returns whether the rules let `user_id` make this edit to a State that has Quinn's game as "g".
// Its players are Ann and Bo, unless others are given. Bo has a chime in round 1, a look and a
// guess, and Ann has a chime in round 3.
fn is_allowed(
  user_id: Str,
  at: Stage = :gathering,
  players: List<Text> = ["ann", "bo"],
  barred: List<Text> = [],
  role: Int = 0,
  waited: Duration = 0s,
  make_edit: fn(edit State),
) -> Bool {
  var before = State {}
  add_game(edit before, "g", Game {
    ..quinns_game(),
    code: "LMNPQRST",
    player_ids: players,
    barred_ids: barred,
    stage: at,
  })

  before.chimes.put(("g", "bo", 1), secret("bo", 100))
  before.chimes.put(("g", "ann", 3), secret("ann", 60))
  look(edit before, "bo", "ann", 3)
  guess(edit before, "bo", 70)
  var after = copy before, tx = saved_state.fake_tx(user_id, Moment.epoch() + waited, role)
  make_edit(edit after)
  saved_state.run_rules(before, after, edit tx)
  tx.broken_rule is none
}

fn secret(owner: Str, number: Number) -> Private<Number> { Private(owner, number) }

fn add_game(edit db: State, id: Str, game: Game) {
  db.games.put(id, game)
  db.answers.put(id, secret("quinn", 84))
}

fn edit_game(edit db: State, change: fn(edit Game)) { _ = db.games.update("g", change) }

test "only staff can set someone else's name" {
  expect is_allowed("ann", db => db.names.put("ann", "Ann"))
  expect not is_allowed("bo", db => db.names.put("ann", "Ann"))
  expect is_allowed("bo", role: Role.staff.rank(), db => db.names.put("ann", "Ann"))
}

test "a question is asked with its answer, and stays as it was asked" {
  expect is_allowed("quinn", db => add_game(edit db, "h", quinns_game()))
  expect not is_allowed("ann", db => add_game(edit db, "h", quinns_game()))
  expect not is_allowed("quinn", db => db.games.put("h", quinns_game()))
  expect not is_allowed("quinn", db => edit_game(edit db, game => game.question = "How tall?"))
  expect not is_allowed("cy", db => edit_game(edit db, game => game.quizmaster_id = "cy"))
  expect not is_allowed("quinn", db => edit_game(edit db, game => game.code = "ZZZZZZZZ"))
  expect not is_allowed("quinn", db => edit_game(edit db, game => game.follows = "h"))
  expect not is_allowed("quinn", db => edit_game(edit db, game => game.asked_at += 1h))
  expect not is_allowed("quinn", db => edit_game(edit db, game => game.match_id = "m"))
  expect not is_allowed("quinn", db => db.games.remove("g"))
}

test "a question is dated when it's asked, and there's no 101st in 24 hours" {
  expect not is_allowed("quinn", waited: 1h, db => add_game(edit db, "h", quinns_game()))

  (earlier, waited) = (each(99, 100), each(23h, 24h))
  var before = State {}
  for i in 0..earlier {
    add_game(edit before, "{i}", Game { ..quinns_game(), code: "{i}" })
  }

  var after = copy before, tx = saved_state.fake_tx("quinn", Moment.epoch() + waited)
  add_game(edit after, "h", Game { ..quinns_game(), asked_at: tx.now })
  saved_state.run_rules(before, after, edit tx)
  expect (tx.broken_rule is none) == (earlier == 99 or waited == 24h)
}

test "nobody can change an answer" {
  (user_id, role) = (each("quinn", "ann", ""), each(0, Role.admin.rank()))
  expect not is_allowed(user_id, role: role, db => db.answers.put("g", secret("quinn", 85)))
  expect not is_allowed(user_id, role: role, db => db.answers.remove("g"))
}

fn seat(edit db: State, player_ids: List<Text>, barred: List<Text> = []) {
  edit_game(edit db, game => {
    game.player_ids = player_ids
    game.barred_ids = barred
  })
}

test "players join and leave by their own choice, unless the quizmaster removes them" {
  expect is_allowed("cy", db => seat(edit db, ["ann", "bo", "cy"]))
  expect not is_allowed(each("quinn", "ann"), db => seat(edit db, ["ann", "bo", "cy"]))
  expect not is_allowed("quinn", db => seat(edit db, ["ann", "bo", "quinn"]))
  expect is_allowed("bo", db => seat(edit db, ["ann"]))
  expect is_allowed("quinn", db => seat(edit db, ["ann"], barred: ["bo"]))
  expect not is_allowed("ann", db => seat(edit db, ["ann"]))

  with_ann = Game { ..quinns_game(), player_ids: ["ann"] }
  expect not is_allowed("quinn", db => add_game(edit db, "h", with_ann))
}

test "nobody joins or leaves once a game has started" {
  expect not is_allowed("cy", at: :round(1), db => seat(edit db, ["ann", "bo", "cy"]))
  expect not is_allowed(each("bo", "quinn"), at: :round(1), db => seat(edit db, ["ann"]))
}

test "whoever the quizmaster removes is barred, and has no seat" {
  expect not is_allowed("quinn", db => seat(edit db, ["ann"]))
  expect not is_allowed("quinn", db => seat(edit db, ["ann", "bo"], barred: ["bo"]))
  expect not is_allowed("cy", barred: ["cy"], db => {
    seat(edit db, ["ann", "bo", "cy"], barred: ["cy"])
  })
}

test "only the quizmaster sets or lifts a bar, and only before the start" {
  (user_id, at) = (each("quinn", "ann", "cy"), each(Stage.gathering, :round(1), :called_off))
  may = user_id == "quinn" and at is :gathering
  expect is_allowed(user_id, at: at, db => seat(edit db, ["ann", "bo"], barred: ["cy"])) == may
  expect is_allowed(user_id, at: at, barred: ["cy"], db => seat(edit db, ["ann", "bo"])) == may

  with_a_bar = Game { ..quinns_game(), barred_ids: ["cy"] }
  expect not is_allowed("quinn", db => add_game(edit db, "h", with_a_bar))
}

test "nobody takes two seats, and there's no eleventh" {
  expect not is_allowed(each("ann", "quinn"), db => seat(edit db, ["ann", "bo", "ann"]))
  expect not is_allowed("cy", db => seat(edit db, ["ann", "bo", "cy", "cy"]))

  seated = List.filled_by(each(9, 10), i => "friend{i}")
  expect is_allowed("cy", players: seated, db => seat(edit db, seated + ["cy"]))
    == (seated.size == 9)
}

fn move_to(edit db: State, next: Stage) { edit_game(edit db, game => game.stage = next) }

test "a game with fewer than two players can be called off, but not started" {
  players = List.filled_by(each(0, 1), i => "friend{i}")
  expect not is_allowed("quinn", players: players, db => move_to(edit db, :round(1)))
  expect is_allowed("quinn", players: players, db => move_to(edit db, :called_off))
}

fn hang(edit db: State, player_id: Str, round: Int) {
  db.chimes.put(("g", player_id, round), secret(player_id, 50))
}

test "a game moves on one stage at a time, when it's due" {
  expect is_allowed("quinn", db => move_to(edit db, :round(1)))
  expect not is_allowed("ann", db => move_to(edit db, :round(1)))
  expect not is_allowed("quinn", at: :round(2), db => move_to(edit db, each(:round(1), :revealed)))
  expect not is_allowed("ann", at: :round(1), db => move_to(edit db, :round(2)))
  expect is_allowed("ann", at: :round(1), db => {
    hang(edit db, "ann", 1)
    move_to(edit db, :round(2))
  })
}

test "outside a match, a player ends a turn only after a day, and only if they've taken it" {
  (user_id, waited) = (each("ann", "bo"), each(23h, 24h))
  was_allowed = is_allowed(user_id, at: :round(1), waited: waited, db => {
    move_to(edit db, :round(2))
    edit_game(edit db, game => game.stage_began = Moment.epoch() + waited)
  })

  expect was_allowed == (user_id == "bo" and waited == 24h)
}

test "only the quizmaster calls a game off, and only before it's over" {
  expect is_allowed("quinn", at: :guessing, db => move_to(edit db, :called_off))
  expect not is_allowed("bo", at: :guessing, db => move_to(edit db, :called_off))
  expect not is_allowed("quinn", at: :revealed, db => move_to(edit db, :called_off))
  expect not is_allowed("quinn", at: :called_off, db => move_to(edit db, :revealed))
}

test "a player hangs one chime in each round, and it stays there" {
  expect is_allowed("ann", at: :round(2), db => hang(edit db, "ann", 2))
  expect not is_allowed("ann", at: :round(2), db => hang(edit db, "ann", each(1, 3)))
  expect not is_allowed("bo", at: :round(2), db => hang(edit db, "ann", 2))
  expect not is_allowed("quinn", at: :round(2), db => hang(edit db, "quinn", 2))
  expect not is_allowed("bo", at: :round(1), db => hang(edit db, "bo", 1))
  expect not is_allowed("bo", at: :round(1), db => db.chimes.remove(("g", "bo", 1)))
}

fn look(edit db: State, player_id: Str, owner_id: Str, round: Round) {
  db.looks.put(("g", player_id), Look { owner_id, round })
}

test "a player looks once, at a chime that a rival has hung" {
  expect is_allowed("ann", at: each(:round(1), :guessing), db => look(edit db, "ann", "bo", 1))
  expect not is_allowed("ann", at: :revealed, db => look(edit db, "ann", "bo", 1))
  expect not is_allowed("ann", at: :round(2), db => look(edit db, "ann", "bo", 2))
  expect not is_allowed("ann", at: :guessing, db => look(edit db, "ann", "ann", 3))
  expect not is_allowed("bo", at: :round(2), db => look(edit db, "ann", "bo", 1))
  expect not is_allowed("quinn", at: :round(2), db => look(edit db, "quinn", "bo", 1))
  expect not is_allowed("bo", at: :round(2), db => db.looks.remove(("g", "bo")))
}

fn guess(edit db: State, player_id: Str, number: Number) {
  db.guesses.put(("g", player_id), secret(player_id, number))
}

test "a player makes one final guess, after the third round" {
  trio: List<Text> = ["ann", "bo", "cy"]  // so that no guess here is the last
  expect is_allowed("ann", at: :guessing, players: trio, db => guess(edit db, "ann", 84))
  expect not is_allowed("ann", at: each(:round(3), :revealed), db => guess(edit db, "ann", 84))
  expect not is_allowed("bo", at: :guessing, players: trio, db => {
    guess(edit db, each("ann", "bo"), 84)
  })

  expect not is_allowed("quinn", at: :guessing, db => guess(edit db, "quinn", 84))
}

test "a turn ends with its last move" {
  expect not is_allowed("ann", at: :round(1), db => hang(edit db, "ann", 1))
  expect not is_allowed("bo", at: :round(3), db => hang(edit db, "bo", 3))
  expect not is_allowed("ann", at: :guessing, db => guess(edit db, "ann", 84))
  expect is_allowed("ann", at: :guessing, db => {
    guess(edit db, "ann", 84)
    move_to(edit db, :revealed)
  })
}

// ## Matches

fn quinns_match(stage: MatchStage = :gathering) -> Match {
  Match {
    code: "VWXZVWXZ",
    opener_id: "quinn",
    opened_at: Moment.epoch(),
    questions_each: 1,
    member_ids: ["quinn", "ann", "bo"],
    stage,
    turn_began: Moment.epoch(),
    asker_id: "quinn",
    later_ids: ["ann", "bo"],
  }
}

// Whether the rules let `user_id` make this edit to a State that has that match as "m".
fn may_edit(user_id: Str, was: Match, waited: Duration = 0s, make_edit: fn(edit State)) -> Bool {
  var before = State {}
  before.matches.put("m", was)
  var after = copy before, tx = saved_state.fake_tx(user_id, Moment.epoch() + waited)
  make_edit(edit after)
  saved_state.run_rules(before, after, edit tx)
  tx.broken_rule is none
}

fn may_change(user_id: Str, was: Match, waited: Duration = 0s, change: fn(edit Match)) -> Bool {
  may_edit(user_id, was, waited: waited, db => _ = db.matches.update("m", change))
}

test "a match begins with just its host, and stays as it was opened" {
  alone = Match { ..quinns_match(), member_ids: ["quinn"] }
  expect is_allowed("quinn", db => db.matches.put("m", alone))
  expect not is_allowed("ann", db => db.matches.put("m", alone))
  expect not is_allowed("quinn", waited: 1h, db => db.matches.put("m", alone))
  expect not is_allowed("quinn", db => db.matches.put("m", quinns_match()))
  expect not is_allowed("quinn", db => db.matches.put("m", Match { ..alone, stage: :playing }))
  expect not may_change("quinn", quinns_match(), it => it.questions_each = 2)
  expect not may_change("quinn", quinns_match(), it => it.code = "ZZZZZZZZ")
  expect not may_edit("quinn", quinns_match(), db => db.matches.remove("m"))
}

test "no game has the same code as a match" {
  clashing = Match { ..quinns_match(), code: "LMNPQRST", member_ids: ["quinn"] }
  expect not is_allowed("quinn", db => db.matches.put("m", clashing))
  expect may_edit("quinn", clashing, db => add_game(edit db, "h", quinns_game()))
  expect not may_edit("quinn", clashing, db => {
    add_game(edit db, "h", Game { ..quinns_game(), code: "LMNPQRST" })
  })
}

test "members join by themselves before the start, and only the host removes or bars" {
  (user_id, stage) = (each("quinn", "ann", "cy"), each(MatchStage.gathering, :playing))
  (was, is_open) = (quinns_match(stage), stage is :gathering)
  expect may_change(user_id, was, it => it.member_ids.push("cy")) == (is_open and user_id == "cy")
  expect may_change(user_id, was, it => it.member_ids = ["quinn", "bo"])
    == (is_open and user_id == "ann")
  expect may_change(user_id, was, it => {
    it.member_ids = ["quinn", "bo"]
    it.barred_ids = ["ann"]
  }) == (is_open and user_id == "quinn")

  expect not may_change("cy", Match { ..was, barred_ids: ["cy"] }, it => it.member_ids.push("cy"))
  full = Match { ..was, member_ids: List.filled_by(11, i => "friend{i}") }
  expect not may_change("cy", full, it => it.member_ids.push("cy"))
}

test "a match is started or called off by its host, and never goes back" {
  next = each(MatchStage.playing, :called_off)
  expect may_change("quinn", quinns_match(), it => it.stage = next)
  expect not may_change("ann", quinns_match(), it => it.stage = next)
  expect not may_change("quinn", quinns_match(next), it => it.stage = :gathering)

  pair = Match { ..quinns_match(), member_ids: ["quinn", "ann"] }
  expect may_change("quinn", pair, it => it.stage = next) == (next is :called_off)
}

// Whether `user_id` may ask in that match, once `change` has been made to Quinn's proper game.
fn may_ask(user_id: Str, was: Match, change: fn(edit Game)) -> Bool {
  var game = Game {
    ..quinns_game(),
    code: none,
    quizmaster_id: user_id,
    player_ids: was.member_ids.filter(id => id != user_id),
    stage: :round(1),
    match_id: "m",
  }

  change(edit game)
  may_edit(user_id, was, db => {
    add_game(edit db, "h", game)
    _ = db.matches.update("m", it => it.game_id = "h")
  })
}

test "a match's game is asked in turn, and seats just the other members who remain" {
  was = quinns_match(:playing)
  expect may_ask("quinn", was, _ => {})
  expect not may_ask("ann", was, _ => {})
  expect not may_ask("quinn", quinns_match(each(:gathering, :ended)), _ => {})
  expect not may_ask("quinn", Match { ..was, game_id: "g" }, _ => {})
  expect not may_ask("quinn", was, game => game.player_ids.push("cy"))
  expect not may_ask("quinn", was, game => game.player_ids = ["ann"])
  expect not may_ask("quinn", was, game => game.match_turn = 1)
  expect not may_ask("quinn", was, game => game.code = "BCDFGHJK")
  expect not may_ask("quinn", was, game => game.stage = :guessing)
}

test "nobody asks or is seated once they've dropped out" {
  was = Match { ..quinns_match(:playing), member_ids: ["quinn", "ann", "bo", "cy"] }
  without_cy = Match { ..was, dropped_ids: ["cy"] }
  expect may_ask("quinn", without_cy, game => game.player_ids = ["ann", "bo"])
  expect not may_ask("quinn", without_cy, _ => {})
  expect not may_ask("quinn", Match { ..was, dropped_ids: ["quinn"] }, _ => {})
}

test "on its first day, a player ends a turn only if all who haven't taken it have left" {
  (user_id, match_id) = (each("ann", "bo"), each(some(Text("m")), none))
  dropped_ids = each(List<Text>(), ["bo"], ["bo", "cy"], ["ann", "bo", "cy"])
  var before = State {}
  before.matches.put("m", Match { ..quinns_match(:playing), dropped_ids })
  player_ids: List<Text> = ["ann", "bo", "cy"]
  add_game(edit before, "g", Game { ..quinns_game(), player_ids, stage: :round(1), match_id })
  hang(edit before, "ann", 1)

  var after = copy before, tx = saved_state.fake_tx(user_id, Moment.epoch())
  move_to(edit after, :round(2))
  saved_state.run_rules(before, after, edit tx)
  expect (tx.broken_rule is none)
    == (user_id == "ann" and match_id is not none and dropped_ids.has("cy"))
}

test "a member drops out for good, by their own choice or the host's" {
  (user_id, was) = (each("quinn", "ann", "bo"), quinns_match(:playing))
  expect may_change(user_id, was, it => it.dropped_ids = ["bo"]) == (user_id != "ann")
  expect not may_change(user_id, quinns_match(), it => it.dropped_ids = ["bo"])
  expect not may_change(user_id, Match { ..was, dropped_ids: ["bo"] }, it => it.dropped_ids = [])
}

test "turns to ask end one at a time, with their game or by someone who may skip them" {
  (user_id, waited) = (each("quinn", "ann", "bo", "mal"), each(23h, 24h))
  was = Match { ..quinns_match(:playing), asker_id: "ann" }
  expect may_change(user_id, was, waited: waited, it => it.turn += 1)
    == (user_id == "quinn" or user_id == "ann" or (user_id == "bo" and waited == 24h))
  expect not may_change(user_id, was, it => it.turn += 2)
  expect not may_change(user_id, was, it => it.asker_id = "bo")
  expect not may_change(user_id, was, it => it.turn_began += 1h)
  expect not may_change(user_id, Match { ..was, game_id: "g" }, it => it.turn += 1)
}

test "a match ends between games, when it has to or its host says so" {
  was = quinns_match(:playing)
  expect may_change("quinn", was, it => it.stage = :ended)
  expect not may_change("ann", was, it => it.stage = :ended)
  expect not may_change("quinn", Match { ..was, game_id: "g" }, it => it.stage = :ended)
  expect may_change("ann", Match { ..was, later_ids: [] }, it => it.stage = :ended)
  expect may_change("ann", Match { ..was, dropped_ids: ["bo"] }, it => it.stage = :ended)
}
