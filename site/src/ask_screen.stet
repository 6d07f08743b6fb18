// Where a quizmaster asks a question and seals its answer.
import icons { Icon }
import router
import ../../src/games
import ./layout { Shell }

view AskScreen() at "/ask" in Shell {
  <title>"Ask a question"</title>
  <main class="flow narrow">
    <hgroup>
      <h1>"Ask a question"</h1>
      <p>"Pick something that you can count and your friends can't look up."</p>
    </hgroup>
    <form
      class="card"
      on.submit={
        id = await Server.games.ask(form)
        router.push("/games/{id}")
      }
    >
      <div>
        <label>
          "Question"
          <textarea
            name="question"
            placeholder="How many steps are there in my apartment building?"
            required
            autofocus
          ></textarea>
        </label>
      </div>
      <div>
        <label>
          "Answer"
          <input
            name="answer"
            class="big-number"
            inputmode="numeric"
            autocomplete="off"
            data-never-store=""
            required
          />
        </label>
      </div>
      <p class="muted">
        "The answer becomes the wind. Check it now, since you can't change it once it's sealed."
      </p>
      <button class="primary"><Icon name={icons.lock}/>"Seal the answer"</button>
    </form>
  </main>
}
