// Where a host opens a match.
import router
import ../../src/match_lobby
import ./how_to_play { HowToScore }
import ./layout { Shell }

view OpenScreen() at "/open" in Shell {
  <title>"Open a match"</title>
  <main class="flow narrow">
    <hgroup>
      <h1>"Open a match"</h1>
      <p>"For 3 to 11 friends. Everyone asks in turn, and the app keeps the score."</p>
    </hgroup>
    <form
      class="card"
      on.submit={
        id = await Server.match_lobby.open(form)
        router.push("/matches/{id}")
      }
    >
      <label>
        "Questions each"
        <select name="questions_each" value="1">
          for count in 1..=3 { <option value="{count}">"{count}"</option> }
        </select>
      </label>
      <button class="primary">"Open the match"</button>
    </form>
    <HowToScore/>
  </main>
}
