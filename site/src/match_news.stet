// What a game that's over shows of its match. Both views follow it as it goes on.
import ../../src/scoreboard
import ./next_step { NextStep }
import ./standings { MatchStandings }

pub view NextInMatch(match_id: Str) {
  live shown = Server.scoreboard.show(match_id)

  if @shown is some(shown) {
    <NextStep shown={shown}>
      <a class="button" href="/matches/{match_id}">"Go to the match"</a>
    </NextStep>
  }
}

pub view StandingsSoFar(match_id: Str) {
  live shown = Server.scoreboard.show(match_id)

  if @shown is some(shown) { <MatchStandings shown={shown}/> }
}
