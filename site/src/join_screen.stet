// Where a game's or a match's link or code leads.
import router
import ../../src/invitations { Invitation }
import ../../src/lobby
import ../../src/match_lobby
import ./hero { Hero }
import ./how_to_play { HowToPlay }
import ./layout { Shell }
import ./words

view JoinScreen(code: Text) at "/join/{code}" in Shell {
  live invitation = await Server.lobby.invitation(code)

  task live { await Server.follow_changes() }

  <title>
    if @invitation.occasion is :a_game(_) { "Join a game" } else { "Join a match" }
  </title>
  <main class="flow">
    <Hero>
      match @invitation.occasion {
        :a_game(question) => {
          <p class="eyebrow">"{@invitation.host} asks"</p>
          <h1>{question}</h1>
          <p>"{@invitation.head_count.with_noun("player has", "players have")} joined."</p>
        }
        :a_match(questions_each) => {
          <p class="eyebrow">"{@invitation.host} hosts"</p>
          <h1>{words.match_name(questions_each)}</h1>
          <p>
            "{@invitation.head_count.with_noun("member has", "members have")} joined. Each takes a turn to ask, and plays in everyone else's games."
          </p>
        }
      }
      <Entrance code={code} invitation={@invitation}/>
    </Hero>
    <HowToPlay/>
  </main>
}

pub view Entrance(code: Str, invitation: Invitation) {
  live is_match = invitation.occasion is :a_match(_)

  match invitation.admission {
    :open if @is_match => <button class="primary" on.click={join_match(code)}>
      "Join the match"
    </button>
    :open => <button class="primary" on.click={join(code)}>"Join the game"</button>
    :inside(id) if @is_match => <a class="button primary" href="/matches/{id}">"Go to the match"</a>
    :inside(id) => <a class="button primary" href="/games/{id}">"Go to the game"</a>
    :closed(reason) => <p class="alert warning">{reason}</p>
  }
}

// This is outside the view, which goes as soon as its reader has joined.
action join(code: Text) {
  skip if running

  id = await Server.lobby.join(code)
  router.push("/games/{id}")
}

action join_match(code: Text) {
  skip if running

  id = await Server.match_lobby.join(code)
  router.push("/matches/{id}")
}
