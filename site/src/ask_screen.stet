// Where a quizmaster asks a question and seals its answer.
import icons { Icon }
import router
import ../../src/games
import ./layout { Shell }

const ideas: List<Text> = [
  "How many steps are there in my apartment building?",
  "How many photos are on my phone?",
  "How many unread emails do I have?",
  "How many mugs are in my kitchen?",
  "How many pages are in the book by my bed?",
  "How many days have I lived at my address?",
  "How many songs are on my longest playlist?",
  "How many socks do I own?",
]

view AskScreen(follows: Text? = none) at "/ask" in Shell {
  var question = ""
  var next_idea = 0

  fn suggest() {
    @question = ideas[@next_idea]
    @next_idea = (@next_idea + 1) % ideas.size
  }

  <title>"Ask a question"</title>
  <main class="flow narrow">
    <hgroup>
      <h1>"Ask a question"</h1>
      <p>"Pick something that you can count and your friends can't look up."</p>
    </hgroup>
    if follows is some(last_id) {
      <p>"Everyone from " <a href="/games/{last_id}">"the last game"</a> " will be invited."</p>
    }
    <form
      class="card"
      on.submit={
        id = await Server.games.ask(follows, form)
        router.push("/games/{id}")
      }
    >
      <div>
        <label>
          "Question"
          <textarea
            name="question"
            placeholder="How many…"
            value={edit @question}
            required
            autofocus
          ></textarea>
        </label>
      </div>
      <button type="button" class="small" on.click={suggest()}>
        <Icon name={icons.lightbulb}/>"Give me an idea"
      </button>
      <div>
        <label>
          "Answer"
          <input
            name="answer"
            class="big-number"
            inputmode="numeric"
            autocomplete="off"
            data-never-store=""
            required
          />
        </label>
      </div>
      <p class="muted">
        "The answer becomes the wind. Check it now, since you can't change it once it's sealed."
      </p>
      <button class="primary"><Icon name={icons.lock}/>"Seal the answer"</button>
    </form>
  </main>
}
