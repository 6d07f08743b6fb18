// A match that has started: whose turn it is, the standings, and each game's points.
import icons { Icon }
import widgets/dialog
import ../../src/match_turns
import ../../src/scoreboard { Scoreboard, ScoredGame, ShownMember, ShownTurn }
import ./hero { Hero }
import ./next_step { NextStep }
import ./standings
import ./standings { MatchStandings }

pub view MatchPlay(shown: Scoreboard) {
  if shown.stage is :ended {
    <Hero><h2 class="verdict">{standings.verdict(shown)}</h2></Hero>
  } else {
    <NextStep shown={shown}>
      if shown.turn is some(turn) and turn.may_skip {
        <button on.click={await skip_turn(shown.id, turn)}>
          if turn.is_mine { "Pass" } else { "Skip" }
        </button>
      }
    </NextStep>
  }
  <div class="columns">
    <MatchStandings shown={shown}/>
    <ScoredGames games={shown.games} has_left={shown.members.any(it => it.is_me and it.has_left)}/>
  </div>
  if shown.members.any(member => member.may_drop) { <Leaving shown={shown}/> }
}

view ScoredGames(games: [ScoredGame], has_left: Bool) {
  <div class="card stack">
    <h2>"Each game's points"</h2>
    if has_left {
      <p class="muted">"Games that were asked after you left aren't listed."</p>
    } else if games.is_empty() {
      <p class="empty">"No points yet. They're scored at each reveal."</p>
    }
    <ol class="list scored">
      for game in games {
        <li>
          <a href="/games/{game.id}">{game.question}</a>
          <p class="scores">
            for i, score in game.scores {
              if i > 0 { ", " }
              {score.name}
              if i == 0 { " (asked)" }
              "\u{a0}"
              <strong>"{score.points}"</strong>
            }
          </p>
        </li>
      }
    </ol>
  </div>
}

view Leaving(shown: Scoreboard) {
  <section class="leaving" tabindex="-1">
    <h2>"Leaving and ending"</h2>
    <div class="row">
      for member in shown.members if member.may_drop {
        // The icon tells the reader's own button from that of a rival who is called "out".
        <button class="small" on.click={await drop_member(shown.id, member)}>
          if member.is_me { <Icon name={icons.log_out}/>"Drop out" } else { "Drop {member.name}" }
        </button>
      }
      if shown.may_end {
        <button class="small danger" on.click={await end_match(shown.id)}>"End the match"</button>
      }
    </div>
  </section>
}

// `turn` is the one that was shown at the press, even if another has begun while the dialog is
// open.
fn skip_turn(match_id: Text, turn: ShownTurn) {
  (question, accept) = if turn.is_mine {
    (Text("Pass your turn to ask?"), "Pass my turn")
  } else {
    (Text("Skip {turn.asker}'s turn to ask?"), "Skip the turn")
  }

  detail = "That turn will be lost, along with the points for asking."
  if await dialog.confirm(question, detail: detail, accept: accept) {
    await Server.match_turns.skip(match_id, turn.number)
  }
}

fn drop_member(match_id: Text, member: ShownMember) {
  is_sure = await dialog.confirm(
    if member.is_me { "Drop out of this match?" } else { "Drop {member.name} from this match?" },
    detail: "There's no coming back. Points are kept, and a game that's under way still counts.",
    accept: if member.is_me { "Leave for good" } else { "Drop them" },
    is_destructive: true,
  )
  if is_sure { await Server.match_turns.drop(match_id, member.id) }
}

fn end_match(match_id: Text) {
  is_sure = await dialog.confirm(
    "End this match now?",
    detail: "The turns that are left will be lost, and the standings will be final.",
    accept: "End it",
    is_destructive: true,
  )
  if is_sure { await Server.match_turns.end(match_id) }
}
