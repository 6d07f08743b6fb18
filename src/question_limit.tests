// The limit of 100 questions in any 24 hours.
import calls { CallError }
import tasks
import test_tabs { css }
import server/backend
import server/saved_state
import server/scenarios { checkpoint, kill, move_clock, start, stored_rows, wait }
import ../share/codes
import ./account { joined }
import ./games { NewGame }
import ./main { play }
import ./match_helpers { started_match }
import ./match_lobby
import ./screen_helpers { muted, wait_to_press }
import ./state { State }
import ./turns

with scenarios

const too_many =
  "You've asked 100 questions in the last 24 hours, which is the limit. Try again later."

fn set_clock(to: Moment) { move_clock(Duration.from_ms(to.ms() - checkpoint().at)) }

test "an account asks 100 questions in 24 hours, even across a restart" {
  set_time_limit(120s)
  play(() => {
    (quinn, ann) = (joined("Quinn"), joined("Ann"))
    asking = Server.games.ask(none, "How many steps?", 84)
    _ = quinn.send(asking)
    noon = quinn.send(Server.games.mine())[0].asked_at
    set_clock(noon + 1h)
    ids = List.filled_by(99, _ => quinn.send(asking))
    for id in ids[..5] { quinn.send(Server.turns.call_off(id)) }

    set_clock(noon + 24h - 1m)
    expect quinn.send(asking) fails e and e.message == too_many
    kill()
    start([])
    expect quinn.send(asking) fails e and e.message == too_many
    expect quinn.send(Server.games.ask(ids[0], "How many mugs?", 12)) fails e
      and e.message == too_many
    _ = ann.send(asking)

    set_clock(noon + 24h)
    _ = quinn.send(asking)
    expect quinn.send(asking) fails e and e.message == too_many
  })
}

// After a pause, one account asks several questions. If they're next questions, each follows the
// last one that it asked, which it calls off first.
data Burst { pause: u8, asker: u8, size: u8, are_next: Bool }

const pauses: List<Duration> = [1ms, 12h, 24h - 1ms, 24h]
const askers: List<Text> = ["quinn", "quinn2"]

test "a question is refused exactly when its asker has had 100 in 24 hours" (bursts: [Burst; 6]) {
  set_time_limit(120s)
  var db = State {}, now = Moment.epoch() + 48h
  var accepted = List<(Text, Moment, Text)>()
  for burst in bursts {
    now += pauses[Int(burst.pause) % pauses.size]
    asker = askers[Int(burst.asker) % askers.size]
    var tx = saved_state.fake_tx(asker, now)
    for _ in 0..=Int(burst.size) % 110 {
      follows = if burst.are_next { accepted.last_where(it => it.0 == asker)?.2 } else { none }
      if follows is some(id) { _ = db.games.update(id, game => game.stage = :called_off) }

      asking = NewGame { code: codes.draw(), follows, question: "How many?", answer: 1 }
      if accepted.count(it => it.0 == asker and now - it.1 < 24h) < 100 {
        accepted.push((asker, now, asking.save(backend.fake_user(asker), edit db, edit tx)))
      } else {
        expect asking.save(backend.fake_user(asker), edit db, edit tx) fails CallError(e)
          and e.message == too_many
      }
    }
  }

  expect db.games.size() == accepted.size
}

test "of 110 questions that are sent at once, exactly 100 are kept" {
  set_time_limit(120s)
  play(() => {
    quinn = joined("Quinn")
    replies = tasks.map_index(
      110,
      max_tasks: 20,
      _ => quinn.post_call(Server.games.ask(none, "How many?", 1)),
    )
    expect replies.count(reply => reply.contains(too_many)) == 10
    expect quinn.send(Server.games.mine()).size == 100
  })
}

test "a question that's over the limit saves nothing, and stays in the form" with test_tabs {
  set_time_limit(120s)
  play(() => {
    quinn = joined("Quinn")
    for _ in 0..100 { _ = quinn.send(Server.games.ask(none, "How many?", 1)) }
    tab = muted(quinn.open_tab("/ask"))
    saved = stored_rows()
    tab.type("Question", "How many steps?")
    tab.type("Answer", "84")
    tab.click("Seal the answer")
    expect tab.is_visible(too_many)
    expect tab.value("Question") == "How many steps?" and tab.value("Answer") == "84"
    expect stored_rows() == saved
  })
}

// ## In a match

test "opening a match counts as one of the day's 100 questions" {
  set_time_limit(120s)
  play(() => {
    ann = joined("Ann")
    (opening, asking) = (Server.match_lobby.open(1), Server.games.ask(none, "How many?", 1))
    ann.send(Server.match_lobby.call_off(ann.send(opening)))
    wait(1h)
    for _ in 0..99 { _ = ann.send(asking) }
    expect ann.send(opening) fails e and e.message.contains("100 questions")
    expect ann.send(asking) fails e and e.message.contains("100 questions")
    wait(23h)
    _ = ann.send(opening)
    expect ann.send(asking) fails e and e.message.contains("100 questions")
  })
}

test "each question in a match is one of the day's 100, even if it's called off" {
  set_time_limit(120s)
  play(() => {
    evening = started_match()  // which is Quinn's first
    for _ in 0..99 {
      evening.quinn.send(Server.turns.call_off(evening.ask(evening.quinn, 84)))
    }

    expect evening.ask(evening.quinn, 84) fails e and e.message.contains("100 questions")
    expect evening.quinn.send(Server.games.ask(none, "How many?", 1)) fails e
      and e.message.contains("100 questions")
    expect evening.askers() == ["Quinn", "Ann"]
  })
}

test "a member asks in their turn, unless they've had 100 questions, and then keeps the turn"
    with test_tabs {
  set_time_limit(120s)
  play(() => {
    evening = started_match()
    for _ in 0..100 { _ = evening.ann.send(Server.games.ask(none, "How many?", 1)) }
    expect evening.ann.send(Server.match_lobby.open(1)) fails e and e.kind is :forbidden
    evening.skip(evening.quinn)
    ann = evening.open(evening.ann)
    ann.click("Ask your question")
    ann.type("Question", "How many mugs?")
    ann.type("Answer", "10")
    ann.click("Seal the answer")
    expect ann.has_text(css("form"), "You've asked 100 questions in the last 24 hours")
    expect ann.value("Question") == "How many mugs?" and ann.value("Answer") == "10"
    expect evening.askers() == ["Ann", "Bo"]

    move_clock(24h)
    wait_to_press()
    ann.click("Seal the answer")
    expect ann.texts(css("h1")) == ["How many mugs?"]
    expect ann.is_visible("Waiting for Quinn, Bo and Cy.")
  })
}
