// What to do while a match's members gather.
import ../../src/scoreboard { Scoreboard }
import ./gathering { BarredList, CallOffButton, Group, PersonItem, RemoveButton, StartPanel }

pub view MatchGathering(shown: Scoreboard) {
  live group = Group.a_match(shown.id)
  live member_ids = shown.members.map(member => member.id)

  <div class="columns">
    <div class="stack">
      <div class="card stack gather" tabindex="-1">
        <StartPanel
          group={@group}
          code={shown.code}
          person_ids={@member_ids}
          may_start={shown.may_start}
        >
          if shown.is_host {
            "You can start once two friends have joined."
          } else {
            "The host will start the match when everyone's here."
          }
        </StartPanel>
      </div>
      if not shown.barred.is_empty() { <BarredList group={@group} barred={shown.barred}/> }
    </div>
    <div class="stack">
      <div class="card stack">
        <h2>"Who's here"</h2>
        <p class="muted">"You'll ask in this order."</p>
        <ol class="list members" tabindex="-1">
          for member in shown.members {
            <PersonItem name={member.name} is_me={member.is_me}>
              if member.may_remove {
                <RemoveButton
                  group={@group}
                  person_id={member.id}
                  name={member.name}
                  is_me={member.is_me}
                />
              }
            </PersonItem>
          }
        </ol>
      </div>
      if shown.may_call_off { <CallOffButton group={@group}/> }
    </div>
  </div>
}
