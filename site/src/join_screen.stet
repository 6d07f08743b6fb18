// Where a game's link or code leads.
import router
import ../../src/lobby { Admission }
import ./hero { Hero }
import ./how_to_play { HowToPlay }
import ./layout { Shell }

view JoinScreen(code: Text) at "/join/{code}" in Shell {
  live invitation = await Server.lobby.invitation(code)

  task live { await Server.follow_changes() }

  <title>"Join a game"</title>
  <main class="flow">
    <Hero>
      <p class="eyebrow">"{@invitation.quizmaster} asks"</p>
      <h1>{@invitation.question}</h1>
      <p>"{@invitation.player_count.with_noun("player has", "players have")} joined."</p>
      <Entrance code={code} admission={@invitation.admission}/>
    </Hero>
    <HowToPlay/>
  </main>
}

pub view Entrance(code: Str, admission: Admission) {
  match admission {
    :open => <button class="primary" on.click={join(code)}>"Join the game"</button>
    :inside(id) => <a class="button primary" href="/games/{id}">"Go to the game"</a>
    :closed(reason) => <p class="alert warning">{reason}</p>
  }
}

// This is outside the view, which goes as soon as its reader has joined.
action join(code: Text) {
  skip if running

  id = await Server.lobby.join(code)
  router.push("/games/{id}")
}
