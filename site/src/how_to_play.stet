// The rules, for a newcomer.
import icons { Icon }

pub view HowToPlay() {
  <section>
    <h2>"How to play"</h2>
    <dl class="columns">
      <div>
        <dt><Icon name={icons.wind}/>"The answer is the wind"</dt>
        <dd>
          "A quizmaster asks a question with a whole-number answer, and seals it. Nobody can change it after that."
        </dd>
      </div>
      <div>
        <dt><Icon name={icons.bell_ring}/>"Hang three chimes"</dt>
        <dd>
          "Each round, pick a secret number. Your chime rings if the answer is at least that, and everyone hears it."
        </dd>
      </div>
      <div>
        <dt><Icon name={icons.eye}/>"Look once"</dt>
        <dd>
          "Once in a game, you may see the number on one rival's chime. Listen well before you choose."
        </dd>
      </div>
      <div>
        <dt><Icon name={icons.cloud_lightning}/>"Face the storm"</dt>
        <dd>
          "Make your final guess. The closest wins, and a chart shows where everyone's chimes were hanging."
        </dd>
      </div>
    </dl>
  </section>
}

pub view HowToScore() {
  <section>
    <h2>"How a match is scored"</h2>
    <p>
      "At each reveal, you score a point for every guess that was no closer than yours, counting your own. If you didn't guess, you score nothing. Whoever asked scores a point for every guess."
    </p>
  </section>
}
