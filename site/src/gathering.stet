// The parts that a game and a match share for gathering their people, and for calling it off.
import browser
import icons { Icon }
import router
import widgets/dialog
import widgets/toasts
import ../../share/codes
import ../../src/board { BarredPerson }
import ../../src/lobby
import ../../src/match_lobby
import ../../src/turns
import ./own_mark { OwnMark }

// What people are gathering for, which decides the words and the calls.
pub type Group = a_game(id: Text) | a_match(id: Text)

// ## Starting

// `children` say what the reader is waiting for, if they can't start.
pub view StartPanel(
  group: Group,
  code: Str,
  person_ids: List<Text>,
  may_start: Bool,
  children: view(),
) {
  <h2>"Gather your friends"</h2>
  <p>"They can join with this code, or by the link."</p>
  <p class="join-code">{codes.with_dash(code)}</p>
  <button on.click={await copy_link(code)}><Icon name={icons.link}/>"Copy the link"</button>
  if may_start {
    people = if group is :a_game(_) { "players" } else { "members" }
    <button class="primary" on.click={await start(group, person_ids)}>
      "Start with {person_ids.size} {people}"
    </button>
  } else {
    <p class="muted">children()</p>
  }
}

fn copy_link(code: Str) {
  if await Clipboard.write("{window.location.origin}/join/{code}") {
    toasts.show("The link is copied.", kind: :success)
  } else {
    toasts.show("This browser wouldn't copy the link. Share the code instead.", kind: :warning)
  }
}

fn start(group: Group, person_ids: List<Text>) {
  match group {
    :a_game(id) => await Server.turns.start(id, person_ids)
    :a_match(id) => await Server.match_lobby.start(id, person_ids)
  }
}

// ## Removing people, and letting them back

// An item in a list of people. `children` are its buttons.
pub view PersonItem(name: Str, is_me: Bool = false, children: view()) {
  <li>
    <span class="name">
      {name} if is_me { <OwnMark/> }
    </span>
    children()
  </li>
}

pub view RemoveButton(group: Group, person_id: Str, name: Str, is_me: Bool, ...button) {
  <button
    class="small"
    aria-label={if not is_me { "Remove {name}" }}
    on.click={if is_me { leave(group, person_id) } else { await remove(group, person_id) }}
    ...
  >
    if is_me { "Leave" } else { "Remove" }
  </button>
}

// This is outside the view, which goes as soon as the game or the match is closed to its reader.
action leave(group: Group, person_id: Text) {
  skip if running

  await remove(group, person_id)
  router.replace("/")
}

fn remove(group: Group, person_id: Text) {
  match group {
    :a_game(id) => await Server.lobby.remove(id, person_id)
    :a_match(id) => await Server.match_lobby.remove(id, person_id)
  }
}

pub view BarredList(group: Group, barred: [BarredPerson]) {
  <div class="card stack barred">
    <h2>"Removed"</h2>
    <p class="muted">"They can't join unless you let them back. Only you see this list."</p>
    <ul class="list">
      for person in barred {
        <PersonItem name={person.name}>
          <button
            class="small"
            aria-label="Let {person.name} back"
            on.click={await lift_bar(group, person.id)}
          >
            "Let back"
          </button>
        </PersonItem>
      }
    </ul>
  </div>
}

fn lift_bar(group: Group, person_id: Text) {
  match group {
    :a_game(id) => await Server.lobby.lift_bar(id, person_id)
    :a_match(id) => await Server.match_lobby.lift_bar(id, person_id)
  }
}

// ## Calling off

pub view CallOffButton(group: Group) {
  <button class="small ghost danger call-off" on.click={await call_off(group)}>
    if group is :a_game(_) { "Call off the game" } else { "Call off the match" }
  </button>
}

fn call_off(group: Group) {
  (question, detail) = match group {
    :a_game(_) =>
      ("Call off this game?", "It will end for everyone, with no winner and nothing revealed.")
    :a_match(_) => ("Call off this match?", "It will end for everyone, with no winner.")
  }

  is_sure =
    await dialog.confirm(question, detail: detail, accept: "Call it off", is_destructive: true)
  if not is_sure { return }
  match group {
    :a_game(id) => await Server.turns.call_off(id)
    :a_match(id) => await Server.match_lobby.call_off(id)
  }
}
