// A match as one of its members sees it.
import server/backend { Now, User }
import ../share/scoring
import ../share/stage { MatchStage }
import ./access
import ./access { Member, Viewer }
import ./board { BarredPerson }
import ./names { ShownNames }
import ./permissions
import ./points
import ./points { earned, total_earned }
import ./state { State }

pub data Scoreboard {
  id: Text,
  code: Text,
  questions_each: Int,
  stage: MatchStage,
  is_host: Bool,
  members: List<ShownMember>,  // in the order that they joined
  barred: List<BarredPerson>,
  turn: ShownTurn?,         // none unless it's being played, and the reader is still part of that
  games: List<ScoredGame>,  // the revealed ones that the reader was in, oldest first
  winner_ids: List<Text>,
  may_start: Bool,
  may_call_off: Bool,
  may_end: Bool,
}

pub data ShownMember {
  key id: Text,
  name: Text,
  is_me: Bool,
  is_host: Bool,
  has_left: Bool,
  total: Int,
  place: Int,
  may_remove: Bool,
  may_drop: Bool,
}

// Its quizmaster's score comes first, and then its players'.
pub data ScoredGame { key id: Text, question: Text, scores: List<Score> }
pub data Score { key id: Text, name: Text, points: Int }

pub data ShownTurn {
  number: Int,
  asker: Text,
  next_asker: Text?,
  is_mine: Bool,
  game_id: Text?,  // once its question has been asked
  may_ask: Bool,
  may_skip: Bool,
}

export query show(user: User, now: Now, db: State, id: Text) -> Scoreboard {
  claim succeeds == (db.matches.row(id) is some(saved) and saved.member_ids.has(user.id))
  claim if succeeds { result.id == id and shows_the_totals(db, result) }
  claim if succeeds { shows_the_places(result) }
  claim if succeeds { shows_the_winners(db, result) }
  claim if succeeds { shows_own_games(db, result, user.id) }
  claim if succeeds { hides_later_turns(db, result, user.id) }

  member = access.match_viewer(db, user, id)
  the_match = member.the_match
  barred_ids = member.barred_ids()
  names = ShownNames.in_match(db, the_match).including(db, barred_ids)
  members = show_members(db, member, names)
  Scoreboard {
    id,
    code: the_match.code,
    questions_each: the_match.questions_each,
    stage: the_match.stage,
    is_host: member.is_host(),
    members,
    barred: barred_ids.map(person_id => BarredPerson {
      id: person_id,
      name: names.name_of(person_id),
    }),
    turn: show_turn(db, member, names, now),
    games: access.scored_games(db, member).map(viewer => show_game(db, viewer, names)),
    winner_ids: winners(db, member, members).map(it => it.id),
    may_start: permissions.why_not_start_match(member, the_match.member_ids) is none,
    may_call_off: permissions.why_not_manage_gathering(member) is none,
    may_end: permissions.why_not_end_match(member) is none,
  }
}

pub fn winners(db: State, member: Member, members: [ShownMember]) -> List<ShownMember> {
  if member.the_match.stage is not :ended { return [] }
  if points.revealed_ids(db, member.match_id).is_empty() { return [] }
  members.filter(it => it.place == 1)
}

pub fn show_members(db: State, member: Member, names: ShownNames) -> List<ShownMember> {
  (ids, totals) = (member.the_match.member_ids, access.totals(db, member))
  List.filled_by(ids.size, i => ShownMember {
    id: ids[i],
    name: names.name_of(ids[i]),
    is_me: ids[i] == member.id,
    is_host: member.the_match.host_id() == ids[i],
    has_left: member.the_match.dropped_ids.has(ids[i]),
    total: totals[i],
    place: scoring.place_by_total(totals[i], totals),
    may_remove: permissions.why_not_remove_member(member, ids[i]) is none,
    may_drop: permissions.why_not_drop(member, ids[i]) is none,
  })
}

fn show_game(db: State, viewer: Viewer, names: ShownNames) -> ScoredGame {
  ids = [viewer.game.quizmaster_id] + viewer.game.player_ids
  scores = access.scores(db, viewer, ids)
  ScoredGame {
    id: viewer.game_id,
    question: viewer.game.question,
    scores: List.filled_by(ids.size, i => {
      Score { id: ids[i], name: names.name_of(ids[i]), points: scores[i] }
    }),
  }
}

fn show_turn(db: State, member: Member, names: ShownNames, now: Moment) -> ShownTurn? {
  the_match = member.the_match
  if the_match.stage is not :playing or not access.sees_the_turn(db, member) { return none }
  next_id = if member.has_left() { none } else { the_match.next_asker_id() }
  ShownTurn {
    number: the_match.turn,
    asker: names.name_of(the_match.asker_id),
    next_asker: next_id.map(id => names.name_of(id)),
    is_mine: the_match.asker_id == member.id,
    game_id: the_match.game_id,
    may_ask: permissions.why_not_ask_in_match(member, the_match.turn) is none,
    may_skip: permissions.why_not_skip(member, the_match.turn, now) is none,
  }
}

// ## What a scoreboard has to show

// It has every member, with exactly their points from the match's revealed games.
spec fn shows_the_totals(db: State, shown: Scoreboard) -> Bool {
  db.matches.row(shown.id) is some(the_match)
    and shown.stage == the_match.stage
    and shown.members.map(it => it.id) == the_match.member_ids
    and every it in shown.members { it.total == total_earned(db, shown.id, it.id) }
}

spec fn shows_the_places(shown: Scoreboard) -> Bool {
  every it in shown.members {
    it.place == 1 + shown.members.count(other => other.total > it.total)
  }
}

// Once it has ended, first place wins, unless no game was revealed.
spec fn shows_the_winners(db: State, shown: Scoreboard) -> Bool {
  if shown.stage is not :ended or points.revealed_ids(db, shown.id).is_empty() {
    return shown.winner_ids.is_empty()
  }

  every id: Text {
    shown.winner_ids.has(id) == (any it in shown.members { it.id == id and it.place == 1 })
  }
}

// It lists no game that its reader wasn't in, and has the right points for each.
spec fn shows_own_games(db: State, shown: Scoreboard, user_id: Str) -> Bool {
  every listed in shown.games {
    db.games.row(listed.id) is some(game)
      and game.match_id == some(shown.id)
      and game.stage is :revealed
      and (game.quizmaster_id == user_id or game.player_ids.has(user_id))
      and every score in listed.scores { score.points == earned(db, listed.id, score.id) }
  }
}

// Someone who has left is told of no turn but that of a game which they're in.
spec fn hides_later_turns(db: State, shown: Scoreboard, user_id: Str) -> Bool {
  turn = shown.turn else return true
  the_match = db.matches.row(shown.id) else return false
  not the_match.dropped_ids.has(user_id)
    or (turn.next_asker is none
      and turn.game_id is some(id)
      and db.games.row(id) is some(game)
      and (game.quizmaster_id == user_id or game.player_ids.has(user_id)))
}
