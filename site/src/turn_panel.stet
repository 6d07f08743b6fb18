// What to do during a turn.
import widgets/dialog
import ../../share/game { Number }
import ../../share/stage { Round, Stage }
import ../../src/board { Board }
import ../../src/moves
import ../../src/turns
import ./clues
import ./layout { Field }
import ./porch
import ./warnings
import ./warnings { Move }
import ./words

pub view TurnPanel(board: Board) {
  live is_my_move = board.players.any(player => player.is_me and not player.has_moved)

  match board.stage {
    :round(round) if @is_my_move => <HangForm board={board} round={round} key={round}/>
    :guessing if @is_my_move => <GuessForm board={board}/>
    else => <Waiting board={board}/>
  }
  if not board.is_quizmaster {
    <div class="known">
      <p class="eyebrow">"What you know"</p>
      <strong>{clues.bounds(clues.on_board(board)).sentence()}</strong>
      if porch.first_to_look_at(board) is not none {
        <p>
          <button class="link" on.click={porch.show_look_buttons()}>
            "You still have your one look."
          </button>
        </p>
      }
    </div>
  }
}

view HangForm(board: Board, round: Round) {
  <h2>"Hang chime {round} of 3"</h2>
  <p class="muted">"It rings if the answer is at least your number."</p>
  <NumberForm label="Hang it at" verb="Hang the chime" on.choose={await hang(board, round, value)}/>
}

view GuessForm(board: Board) {
  <h2>"The storm is here"</h2>
  <p class="muted">"The closest guess wins, whether it's over or under."</p>
  <NumberForm label="Your final guess" verb="Lock it in" on.choose={await guess(board, value)}/>
}

// The round is the one in which the number was typed, however long a warning stays open.
fn hang(board: Board, round: Round, number: Number) {
  if await is_meant(board, :chime, number) { await Server.moves.hang(board.id, round, number) }
}

fn guess(board: Board, number: Number) {
  if await is_meant(board, :guess, number) { await Server.moves.guess(board.id, number) }
}

// Asks first about a wasted chime or a hopeless guess, which may be a slip or a bluff.
fn is_meant(board: Board, move: Move, number: Number) -> Bool {
  claim if succeeds and warnings.warning(board, move, number) is none { result }
  claim never uses Server

  warning = warnings.warning(board, move, number) else return true
  detail = match move {
    :chime => "A chime at {number.with_commas()} would tell you nothing new."
    :guess => "The answer can't be {number.with_commas()}."
  }

  await dialog.confirm(warning, detail: detail, accept: "Send it anyway", decline: "Change it")
}

// That very number was checked against that game's board, and any warning was accepted.
pub spec fn was_cleared(game_id: Str, move: Move, number: Number) -> Bool {
  any is_meant(board, checked_move, checked_number) returned true {
    board.id == game_id
      and checked_move == move
      and checked_number == number
      and (warnings.warning(board, move, number) is none or dialog.confirm returned true)
  }
}

view NumberForm(label: Str, verb: Str, on.choose: Number) {
  fn choose(number: Number) { await on.choose(number) }

  <form data-never-store="" on.submit={await choose(form)}>
    <Field
      label={label}
      name="number"
      class="big-number"
      inputmode="numeric"
      autocomplete="off"
      required
    />
    <button class="primary">{verb}</button>
  </form>
}

view Waiting(board: Board) {
  live slow = board.players.filter(player => not player.has_moved).map(player => player.name)

  <h2>"The wind is building"</h2>
  <p role="status">"Waiting for {words.list(@slow)}."</p>
  <progress
    aria-label="Players who have moved"
    value={board.players.size - @slow.size}
    max={board.players.size}
  ></progress>
  if board.players.first_where(player => player.is_me)?.guess is some(guess) {
    <p class="muted">"Your final guess is {guess.with_commas()}."</p>
  }
  if board.may_end_turn {
    <button on.click={await end_turn(board.id, board.stage, @slow)}>"Go on without them"</button>
  }
}

fn end_turn(game_id: Text, turn: Stage, slow: List<Text>) {
  detail = if turn is :guessing {
    "The answer will be revealed, and they won't get a guess."
  } else {
    "They won't get a chime in this round, but can play the next turn."
  }

  if await dialog.confirm("Go on without {words.list(slow)}?", detail: detail, accept: "Go on") {
    await Server.turns.end_early(game_id, turn)
  }
}
