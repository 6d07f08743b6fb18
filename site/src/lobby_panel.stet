// What to do while the players gather.
import browser
import icons { Icon }
import widgets/toasts
import ../../share/codes
import ../../src/board { BarredPerson, Board }
import ../../src/turns

pub view LobbyPanel(board: Board) {
  <JoinCode code={board.code}/>
  if board.may_start {
    player_ids = board.players.map(player => player.id)
    <button class="primary" on.click={await Server.turns.start(board.id, player_ids)}>
      "Start with {board.players.size} players"
    </button>
  } else if board.is_quizmaster {
    <p class="muted">"You can start once two have joined."</p>
  } else {
    <p class="muted">"{board.quizmaster} will start the game when everyone's here."</p>
  }
}

pub view JoinCode(code: Str) {
  <h2>"Gather your friends"</h2>
  <p>"They can join with this code, or by the link."</p>
  <p class="join-code">{codes.with_dash(code)}</p>
  <button on.click={await copy_link(code)}><Icon name={icons.link}/>"Copy the link"</button>
}

pub view BarredList(barred: [BarredPerson], on.lift: Text) {
  <div class="card stack barred">
    <h2>"Removed"</h2>
    <p class="muted">"They can't join unless you let them back. Only you see this list."</p>
    <ul class="list">
      for person in barred {
        <li>
          <span class="name">{person.name}</span>
          <button
            class="small"
            aria-label="Let {person.name} back"
            on.click={await on.lift(person.id)}
          >
            "Let back"
          </button>
        </li>
      }
    </ul>
  </div>
}

fn copy_link(code: Str) {
  if await Clipboard.write("{window.location.origin}/join/{code}") {
    toasts.show("The link is copied.", kind: :success)
  } else {
    toasts.show("This browser wouldn't copy the link. Share the code instead.", kind: :warning)
  }
}
