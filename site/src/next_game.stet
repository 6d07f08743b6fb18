// The invitation that appears on a finished game once someone has asked the next question.
import ../../src/lobby
import ./join_screen { Entrance }

pub view NextGame(code: Str) {
  live invitation = Server.lobby.invitation(code)

  if @invitation is some(invitation) {
    <aside class="card row" aria-label="The next game">
      <div>
        <p class="eyebrow">"Next, {invitation.quizmaster} asks"</p>
        <strong>{invitation.question}</strong>
      </div>
      <div class="end"><Entrance code={code} admission={invitation.admission}/></div>
    </aside>
  } else if @invitation.failure is some(refusal) {
    <p class="alert warning">"The next question has been asked. {refusal.message}"</p>
  }
}
