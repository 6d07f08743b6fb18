// One game, which follows everyone's moves as they're made.
import icons { Icon }
import ../../share/stage { Stage }
import ../../src/board { Board }
import ./chart { Chart }
import ./gathering { BarredList, CallOffButton, Group, StartPanel }
import ./how_to_play { HowToPlay }
import ./layout { Shell }
import ./match_news { NextInMatch, StandingsSoFar }
import ./next_game { NextGame }
import ./porch { Porch }
import ./results { Results }
import ./sounds
import ./turn_panel { TurnPanel }
import ./words

view GameScreen(id: Text) at "/games/{id}" in Shell {
  live board = await Server.board.show(id)
  var was_revealed = @board.stage is :revealed

  task sound_the_reveal {
    restart on @board.stage

    if @board.stage is :revealed and not @was_revealed { await sounds.peal(@board.players.size) }
  }

  <title>{@board.question}</title>
  <main class="flow">
    <header>
      <div>
        <p class="eyebrow">
          if @board.is_quizmaster { "You ask" } else { "{@board.quizmaster} asks" }
          if @board.match_id is some(match_id) {
            ", in " <a href="/matches/{match_id}">"a match"</a>
          }
        </p>
        <h1>{@board.question}</h1>
      </div>
      if @board.stage.is_turn() { <Progress stage={@board.stage}/> }
      if @board.stage.is_over() and @board.next_code is none and @board.match_id is none {
        <a class="button primary" href="/ask?follows={id}">"Ask the next question"</a>
      }
    </header>
    if @board.next_code is some(code) { <NextGame code={code} game_id={id}/> }
    if @board.stage.is_over() and @board.match_id is some(match_id) {
      <NextInMatch match_id={match_id}/>
    }
    if @board.stage is :revealed and @board.answer is some(answer) {
      <Results board={@board} answer={answer}/>
      if @board.match_id is some(match_id) { <StandingsSoFar match_id={match_id}/> }
      <Chart players={@board.players} wind={answer}/>
    } else if @board.stage is :called_off {
      <p class="empty">"This game was called off. Its numbers stay secret."</p>
    } else {
      <Playing board={@board}/>
    }
    if @board.stage is :gathering { <HowToPlay/> }
  </main>
}

view Playing(board: Board) {
  live group = Group.a_game(board.id)

  <div class="game">
    <div class="stack">
      <div class="card stack turn" tabindex="-1">
        if board.stage is :gathering {
          player_ids = board.players.map(player => player.id)
          <StartPanel
            group={@group}
            code={board.code}
            person_ids={player_ids}
            may_start={board.may_start}
          >
            if board.is_quizmaster {
              "You can start once two have joined."
            } else {
              "{board.quizmaster} will start the game when everyone's here."
            }
          </StartPanel>
        } else {
          <TurnPanel board={board}/>
        }
      </div>
      if not board.barred.is_empty() { <BarredList group={@group} barred={board.barred}/> }
      if board.answer is some(answer) { <SealedAnswer answer={answer}/> }
    </div>
    <div class="stack">
      <Porch board={board}/>
      if board.may_call_off { <CallOffButton group={@group}/> }
    </div>
  </div>
}

const all_turns: List<Stage> = [:round(1), :round(2), :round(3), :guessing]

view Progress(stage: Stage) {
  <ol class="progress" aria-label="Turns">
    for i, turn in all_turns key i {
      <li aria-current={if turn == stage { "step" }}>
        {words.stage_name(turn)}
      </li>
    }
  </ol>
}

// The answer starts covered, since the players may be in the same room as the quizmaster's screen.
view SealedAnswer(answer: Int) {
  var is_shown = false

  <div class="card row">
    <Icon name={icons.lock}/>
    <p>
      if @is_shown { "The wind is {answer.with_commas()}." } else { "Your answer is sealed." }
    </p>
    <button class="small ghost end" on.click={@is_shown = not @is_shown}>
      if @is_shown { "Hide" } else { "Show" }
    </button>
  </div>
}
