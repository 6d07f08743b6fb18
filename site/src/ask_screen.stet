// Where a quizmaster asks a question and seals its answer.
import icons { Icon }
import router
import ../../share/game { Number, Question }
import ../../src/games
import ../../src/match_turns
import ../../src/scoreboard
import ./layout { Shell }

const ideas: List<Text> = [
  "How many steps are there in my apartment building?",
  "How many photos are on my phone?",
  "How many unread emails do I have?",
  "How many mugs are in my kitchen?",
  "How many pages are in the book by my bed?",
  "How many days have I lived at my address?",
  "How many songs are on my longest playlist?",
  "How many socks do I own?",
]

view AskScreen(follows: Text? = none) at "/ask" in Shell {
  <Asking>
    if follows is some(last_id) {
      <p>"Everyone from " <a href="/games/{last_id}">"the last game"</a> " will be invited."</p>
    }
    <AskForm
      on.ask={
        id = await Server.games.ask(follows, value.question, value.answer)
        router.push("/games/{id}")
      }
    />
  </Asking>
}

// If its reader is skipped while they type, the form stays, with what they've typed.
view MatchAskScreen(id: Text) at "/matches/{id}/ask" in Shell {
  live shown = await Server.scoreboard.show(id)

  <Asking>
    if @shown.turn?.is_mine == true {
      <p>
        "Your game starts at once, with everyone in " <a href="/matches/{id}">"the match"</a> "."
      </p>
    } else {
      <p class="alert warning">
        <span>"It isn't your turn to ask in " <a href="/matches/{id}">"the match"</a> "."</span>
      </p>
    }
    if @shown.turn is some(turn) {
      <AskForm
        on.ask={
          game_id = await Server.match_turns.ask(id, turn.number, value.question, value.answer)
          router.push("/games/{game_id}")
        }
      />
    }
  </Asking>
}

view Asking(children: view()) {
  <title>"Ask a question"</title>
  <main class="flow narrow">
    <hgroup>
      <h1>"Ask a question"</h1>
      <p>"Pick something that you can count and your friends can't look up."</p>
    </hgroup>
    children()
  </main>
}

data Asked { question: Question, answer: Number }

view AskForm(on.ask: Asked) {
  var question = ""
  var next_idea = 0

  fn suggest() {
    @question = ideas[@next_idea]
    @next_idea = (@next_idea + 1) % ideas.size
  }

  <form class="card" on.submit={await on.ask(form)}>
    <div>
      <label>
        "Question"
        <textarea
          name="question"
          placeholder="How many…"
          value={edit @question}
          required
          autofocus
        ></textarea>
      </label>
    </div>
    <button type="button" class="small" on.click={suggest()}>
      <Icon name={icons.lightbulb}/>"Give me an idea"
    </button>
    <div>
      <label>
        "Answer"
        <input
          name="answer"
          class="big-number"
          inputmode="numeric"
          autocomplete="off"
          data-never-store=""
          required
        />
      </label>
    </div>
    <p class="muted">
      "The answer becomes the wind. Check it now, since you can't change it once it's sealed."
    </p>
    <button class="primary"><Icon name={icons.lock}/>"Seal the answer"</button>
  </form>
}
