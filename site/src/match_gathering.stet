// What to do while a match's members gather.
import router
import widgets/dialog
import ../../src/match_lobby
import ../../src/scoreboard { Scoreboard, ShownMember }
import ./lobby_panel { BarredList, JoinCode }
import ./own_mark { OwnMark }

pub view MatchGathering(shown: Scoreboard) {
  <div class="columns">
    <div class="stack">
      <div class="card stack gather" tabindex="-1">
        <JoinCode code={shown.code}/>
        if shown.may_start {
          member_ids = shown.members.map(member => member.id)
          <button class="primary" on.click={await Server.match_lobby.start(shown.id, member_ids)}>
            "Start with {shown.members.size} members"
          </button>
        } else if shown.is_host {
          <p class="muted">"You can start once two friends have joined."</p>
        } else {
          <p class="muted">"The host will start the match when everyone's here."</p>
        }
      </div>
      if not shown.barred.is_empty() {
        <BarredList
          barred={shown.barred}
          on.lift={await Server.match_lobby.lift_bar(shown.id, value)}
        />
      }
    </div>
    <div class="stack">
      <div class="card stack">
        <h2>"Who's here"</h2>
        <p class="muted">"You'll ask in this order."</p>
        <ol class="list members" tabindex="-1">
          for member in shown.members {
            <li>
              <span class="name">
                {member.name} if member.is_me { <OwnMark/> }
              </span>
              if member.may_remove { <RemoveButton match_id={shown.id} member={member}/> }
            </li>
          }
        </ol>
      </div>
      if shown.may_call_off {
        <button class="small ghost danger call-off" on.click={await call_off(shown.id)}>
          "Call off the match"
        </button>
      }
    </div>
  </div>
}

view RemoveButton(match_id: Str, member: ShownMember) {
  if member.is_me {
    <button class="small" on.click={leave(match_id, member.id)}>"Leave"</button>
  } else {
    <button
      class="small"
      aria-label="Remove {member.name}"
      on.click={await Server.match_lobby.remove(match_id, member.id)}
    >
      "Remove"
    </button>
  }
}

// This is outside the view, which goes as soon as the match is closed to its reader.
action leave(match_id: Text, member_id: Text) {
  skip if running

  await Server.match_lobby.remove(match_id, member_id)
  router.replace("/")
}

fn call_off(match_id: Text) {
  is_sure = await dialog.confirm(
    "Call off this match?",
    detail: "It will end for everyone, with no winner.",
    accept: "Call it off",
    is_destructive: true,
  )
  if is_sure { await Server.match_lobby.call_off(match_id) }
}
