// One match, from its gathering to its winners.
import ../../src/scoreboard
import ./how_to_play { HowToScore }
import ./layout { Shell }
import ./match_gathering { MatchGathering }
import ./match_play { MatchPlay }
import ./words

view MatchScreen(id: Text) at "/matches/{id}" in Shell {
  live shown = await Server.scoreboard.show(id)
  live name = words.match_name(@shown.questions_each)

  <title>{@name}</title>
  <main class="flow">
    <header>
      <div>
        if @shown.members.first_where(member => member.is_host) is some(host) {
          <p class="eyebrow">
            if host.is_me { "You host" } else { "{host.name} hosts" }
          </p>
        }
        <h1>{@name}</h1>
      </div>
    </header>
    match @shown.stage {
      :gathering => <MatchGathering shown={@shown}/>
      :called_off => <p class="empty">"This match was called off."</p>
      :playing | :ended => <MatchPlay shown={@shown}/>
    }
    <HowToScore/>
  </main>
}
