// A match as one of its members sees it.
import server/backend { User }
import ../share/stage { MatchStage }
import ./access
import ./access { Member }
import ./board { BarredPerson }
import ./namesakes { ShownNames }
import ./permissions
import ./state { State }

pub data Scoreboard {
  id: Text,
  code: Text,
  questions_each: Int,
  stage: MatchStage,
  is_host: Bool,
  members: List<ShownMember>,  // in the order that they joined
  barred: List<BarredPerson>,
  turn: ShownTurn?,  // none unless it's being played
  may_start: Bool,
  may_call_off: Bool,
}

pub data ShownMember { key id: Text, name: Text, is_me: Bool, is_host: Bool, may_remove: Bool }

pub data ShownTurn {
  number: Int,
  asker: Text,
  next_asker: Text?,
  is_mine: Bool,
  game_id: Text?,  // once its question has been asked
}

export query show(user: User, db: State, id: Text) -> Scoreboard {
  claim succeeds == (db.matches.row(id) is some(saved) and saved.member_ids.has(user.id))

  member = access.match_viewer(db, user, id)
  the_match = member.the_match
  barred_ids = member.barred_ids()
  names = ShownNames.in_match(db, the_match, barred_ids)
  Scoreboard {
    id,
    code: the_match.code,
    questions_each: the_match.questions_each,
    stage: the_match.stage,
    is_host: member.is_host(),
    members: the_match.member_ids.map(person_id => ShownMember {
      id: person_id,
      name: names.name_of(person_id),
      is_me: person_id == member.id,
      is_host: the_match.host_id() == person_id,
      may_remove: permissions.why_not_remove_member(member, person_id) is none,
    }),
    barred: barred_ids.map(person_id => BarredPerson {
      id: person_id,
      name: names.name_of(person_id),
    }),
    turn: show_turn(member, names),
    may_start: permissions.why_not_start_match(member, the_match.member_ids) is none,
    may_call_off: permissions.why_not_manage_gathering(member) is none,
  }
}

fn show_turn(member: Member, names: ShownNames) -> ShownTurn? {
  the_match = member.the_match
  if the_match.stage is not :playing { return none }
  ShownTurn {
    number: the_match.turn,
    asker: names.name_of(the_match.asker_id),
    next_asker: the_match.later_ids.first().map(id => names.name_of(id)),
    is_mine: the_match.asker_id == member.id,
    game_id: the_match.game_id,
  }
}
