// Compares the mutations with a plain model of a match, which is written from the rules alone.
import server/backend
import server/saved_state
import ../share/game { Number }
import ../share/stage { rounds }
import ./match_lobby { NewMatch }
import ./match_turns
import ./moves
import ./scoreboard
import ./state { State }
import ./turns

const people: List<Text> = ["p0", "p1", "p2", "p3", "p4"]
const answer = 3

// Turn n belongs to member n % 5. The app keeps a queue instead.
data Model {
  turn_count: Int,
  began: Moment,
  turn: Int = 0,
  left: List<Int> = [],
  seated: List<Int>? = none,
  totals: List<Int> = [0, 0, 0, 0, 0],
  has_scored: Bool = false,
  is_over: Bool = false,
}

fn Model.asker(self) -> Int { @turn % 5 }
fn Model.remaining(self) -> List<Int> { [0, 1, 2, 3, 4].filter(it => not @left.has(it)) }
fn Model.is_between_games(self) -> Bool { not @is_over and @seated is none }

// Goes past the turns of those who have left, and ends the match if it has to.
fn Model.settle(edit self, now: Moment) {
  if not @is_between_games() { return }
  while @turn < @turn_count and @left.has(@asker()) { @lose_turn(now) }
  @is_over = @turn == @turn_count or @remaining().size < 3
}

fn Model.lose_turn(edit self, now: Moment) {
  @turn += 1
  @began = now
}

// `guesses` has an item for everyone, which is none for anyone who didn't guess.
fn Model.reveal(edit self, guesses: [Int?], now: Moment) {
  for who, guess in guesses {
    own = guess else continue
    @totals[@asker()] += 1
    for other in guesses.filter_map(it => it) {
      if (other - answer).abs() >= (own - answer).abs() { @totals[who] += 1 }
    }
  }

  (@seated, @has_scored) = (none, true)
  @lose_turn(now)
}

// Makes a call as the server would, and returns whether it was accepted.
fn is_accepted<E>(
  edit db: State,
  who: Int,
  now: Moment,
  call: fn(edit State, edit backend.Tx) fails E,
) -> Bool {
  var after = copy db, tx = saved_state.fake_tx(people[who], now)
  call(edit after, edit tx) catch _ { return false }
  saved_state.run_rules(db, after, edit tx)
  expect tx.broken_rule is none
  db = after
  true
}

data Step { kind: u8, who: u8, whom: u8, is_late: Bool, guesses: [u8; 5] }
type Kind = ask | finish | call_off | skip | drop | end | wait

// Weighted, so that most matches get some way before they end.
const kinds: List<Kind> = [
  :ask, :finish, :skip, :ask, :finish, :wait, :call_off, :drop, :ask, :skip, :wait, :finish, :end,
]

test "a match agrees with a plain model" (questions_each: QuestionsEach, steps: [Step; 40]) {
  set_time_limit(5m)
  var db = State {}, now = Moment.epoch() + 48h, id = "", game_id = ""
  for person in people { db.names.put(person, person) }
  opening = NewMatch { code: "BCDFGHJK", questions_each }
  _ = is_accepted(edit db, 0, now, (it, tx) => {
    id = opening.save(backend.fake_user("p0"), edit it, edit tx)
  })

  _ = db.matches.update(id, the_match => the_match.member_ids = people)
  expect is_accepted(edit db, 0, now, (it, tx) => match_lobby.start(edit it, edit tx, id, people))
  var model = Model { turn_count: 5 * questions_each, began: now }
  for i, step in steps {
    shown_turn = db.matches.get(id)?.turn else panic("it was opened")
    turn = if step.is_late and i % 2 == 0 { shown_turn - 1 } else { shown_turn }
    who = if Int(step.who) % 8 < 5 { Int(step.who) % 8 } else { model.asker() }
    is_host = model.remaining().first() == who
    may_act = model.is_between_games() and turn == shown_turn and not model.left.has(who)
    match kinds[(Int(step.kind) + i) % kinds.size] {
      :ask => {
        now += 1ms  // A fake transaction's ids come from its time.
        was_asked = is_accepted(edit db, who, now, (it, tx) => {
          game_id = match_turns.ask(edit it, edit tx, id, turn, "How many?", answer)
        })

        expect was_asked == (may_act and who == model.asker())
        if was_asked { model.seated = model.remaining().filter(it => it != who) }
      }
      :finish => if copy model.seated is some(seated) {
        guesses = List.filled_by(5, it => {
          guess = Int(step.guesses[it]) % 8
          is_slow = guess == 7 or (model.left.has(it) and not step.is_late)
          if seated.has(it) and (not is_slow or it == seated[0]) { some(guess) } else { none }
        })

        finish(edit db, game_id, model, seated, guesses, now)
        model.reveal(guesses, now)
      }
      :call_off => {
        was_called_off =
          is_accepted(edit db, who, now, (it, tx) => turns.call_off(edit it, edit tx, game_id))
        expect was_called_off == (model.seated is not none and who == model.asker())
        if was_called_off { model.seated = none }
      }
      :skip => {
        was_skipped =
          is_accepted(edit db, who, now, (it, tx) => match_turns.skip(edit it, edit tx, id, turn))
        expect was_skipped
          == (may_act and (who == model.asker() or is_host or now - model.began >= 24h))
        if was_skipped { model.lose_turn(now) }
      }
      :drop => {
        whom = if step.is_late { who } else { Int(step.whom) % 5 }
        was_dropped = is_accepted(edit db, who, now, (it, tx) => {
          match_turns.drop(edit it, edit tx, id, people[whom])
        })

        expect was_dropped
          == (not model.is_over and not model.left.has(whom) and (who == whom or is_host))
        if was_dropped { model.left.push(whom) }
      }
      :end => {
        was_ended =
          is_accepted(edit db, who, now, (it, tx) => match_turns.end(edit it, edit tx, id))
        expect was_ended == (model.is_between_games() and is_host)
        if was_ended { model.is_over = true }
      }
      :wait => now += if step.is_late { 24h } else { 12h - 1ms }
    }

    model.settle(now)
    compare(db, id, who, model, now)
  }
}

fn finish(edit db: State, id: Text, model: Model, seated: [Int], guesses: [Int?], now: Moment) {
  expect db.games.get(id)?.player_ids == seated.map(it => people[it])
  for round in rounds {
    for who in seated {
      expect is_accepted(edit db, who, now, (it, tx) => moves.hang(edit it, edit tx, id, round, 1))
    }
  }

  for who, guess in guesses {
    number: Number = guess else continue
    expect is_accepted(edit db, who, now, (it, tx) => moves.guess(edit it, edit tx, id, number))
  }

  slow = seated.filter(who => guesses[who] is none)
  if slow.is_empty() { return }

  // The guessing has only just begun, so a player can end it only if the slow have all left.
  for who in seated.reversed() + [model.asker()] {
    has_ended = is_accepted(edit db, who, now, (it, tx) => {
      turns.end_early(edit it, edit tx, id, :guessing)
    })

    may_go_on = not slow.has(who) and slow.all(it => model.left.has(it))
    expect has_ended == (who == model.asker() or may_go_on)
    if has_ended { return }
  }
}

fn compare(db: State, id: Text, who: Int, model: Model, now: Moment) {
  shown = scoreboard.show(backend.fake_user(people[who]), now, db, id)
  expect shown.members.map(it => it.total) == model.totals
  expect shown.members.filter(it => not it.has_left).map(it => it.id)
    == model.remaining().map(it => people[it])
  expect shown.members.find_where(it => it.is_host) == model.remaining().first()
  expect (shown.stage is :ended) == model.is_over

  has_winners = model.is_over and model.has_scored
  winners = [0, 1, 2, 3, 4].filter(it => has_winners and model.totals.max() == model.totals[it])
  expect shown.winner_ids == winners.map(it => people[it])
  if model.is_over or model.left.has(who) { return }

  var next = Model { ..model, seated: none }
  next.lose_turn(now)
  next.settle(now)
  expect shown.turn is some(turn)
    and turn.asker == people[model.asker()]
    and turn.next_asker == (if next.is_over { none } else { some(people[next.asker()]) })
    and (turn.game_id is none) == (model.seated is none)
}
