// The invitation that appears on a finished game once someone has asked the next question.
import ../../src/lobby
import ./join_screen { Entrance }

pub view NextGame(code: Str, game_id: Str) {
  live invitation = Server.lobby.invitation(code, game_id)

  if @invitation is some(invitation) and invitation.occasion is :a_game(question) {
    <aside class="card row" aria-label="The next game">
      <div>
        <p class="eyebrow">"Next, {invitation.host} asks"</p>
        <strong>{question}</strong>
      </div>
      <div class="end"><Entrance code={code} invitation={invitation}/></div>
    </aside>
  } else if @invitation.failure is some(refusal) {
    <p class="alert warning">"The next question has been asked. {refusal.message}"</p>
  }
}
