// Who may do what. Each function returns why someone may not act, or none if they may. The board
// asks these too, so the page offers only what the server would allow.
import calls
import ../share/game {
  fewest_members, fewest_players, most_daily_questions, most_members, most_players,
}
import ../share/stage { Round, Stage }
import ./access { Member, Viewer }
import ./match_state { Match }
import ./state { Game, State }

pub fn enforce(refusal: Str?) {
  if refusal is some(reason) { fail calls.forbidden(reason) }
}

pub fn why_not_join(game: Game, user_id: Str) -> Str? {
  if game.barred_ids.has(user_id) { return "The quizmaster removed you from this game." }
  if game.stage is not :gathering { return "It's too late to join this game." }
  if game.player_ids.size >= most_players { return "This game is full." }
  none
}

pub fn why_not_remove(viewer: Viewer, player_id: Str) -> Str? {
  if viewer.game.stage is not :gathering { return "Nobody can leave a game once it has started." }
  if player_id != viewer.id and not viewer.is_quizmaster() {
    return "Only the quizmaster can remove another player."
  }

  none
}

pub fn why_not_lift_bar(viewer: Viewer) -> Str? {
  if not viewer.is_quizmaster() { return "Only the quizmaster can let someone back." }
  if viewer.game.stage is not :gathering { return "It's too late to let anyone back." }
  none
}

pub fn why_not_start(viewer: Viewer, player_ids: [Text]) -> Str? {
  if not viewer.is_quizmaster() { return "Only the quizmaster can start the game." }
  if viewer.game.stage is not :gathering { return "This game isn't waiting to start." }
  if viewer.game.player_ids != player_ids {
    return "Someone has just joined or left. See who's here, and start again."
  }

  if player_ids.size < fewest_players { return "A game needs at least two players." }
  none
}

pub fn why_not_end_turn(db: State, viewer: Viewer, turn: Stage, now: Moment) -> Str? {
  (id, game) = (viewer.game_id, viewer.game)
  if game.stage != turn or not turn.is_turn() { return "That turn isn't being played any more." }
  if not game.player_ids.any(player_id => db.has_moved(id, player_id, turn)) {
    return "Nobody has taken this turn yet."
  }

  if viewer.is_quizmaster() { return none }
  if not db.has_moved(id, viewer.id, turn) { return "Take your own turn first." }
  if not game.has_stalled(now) and not db.waits_only_for_leavers(id, game) {
    return "Only the quizmaster can end a turn on its first day."
  }

  none
}

pub fn why_not_call_off(viewer: Viewer) -> Str? {
  if not viewer.is_quizmaster() { return "Only the quizmaster can call the game off." }
  if viewer.game.stage.is_over() { return "This game is already over." }
  none
}

pub fn why_not_hang(db: State, viewer: Viewer, round: Round) -> Str? {
  if not viewer.is_player() { return "The quizmaster doesn't play." }
  if viewer.game.stage.is_past(round) { return "That round ended before your chime was hung." }
  if viewer.game.stage != :round(round) { return "That round isn't being played." }
  if db.has_moved(viewer.game_id, viewer.id, :round(round)) {
    return "You've already hung a chime in this round."
  }

  none
}

pub fn why_not_look(db: State, viewer: Viewer, owner_id: Str, round: Round) -> Str? {
  if not viewer.is_player() { return "The quizmaster doesn't play." }
  if not viewer.game.stage.is_turn() { return "You can only look while the game is being played." }
  if db.looks.has((viewer.game_id, viewer.id)) { return "You've already spent your look." }
  if owner_id == viewer.id { return "That's your own chime." }
  if not db.has_moved(viewer.game_id, owner_id, :round(round)) { return "There's no chime there." }
  none
}

pub fn why_not_guess(db: State, viewer: Viewer) -> Str? {
  if not viewer.is_player() { return "The quizmaster doesn't play." }
  if viewer.game.stage is :revealed { return "Guessing has ended." }
  if viewer.game.stage is not :guessing { return "It isn't time for final guesses." }
  if db.has_moved(viewer.game_id, viewer.id, :guessing) {
    return "You've already made your final guess."
  }

  none
}

pub fn why_not_ask(db: State, user_id: Str, now: Moment) -> Str? {
  if db.count_daily_questions(user_id, now) >= most_daily_questions {
    return "You've asked 100 questions in the last 24 hours, which is the limit. Try again later."
  }

  none
}

pub fn why_not_ask_next(db: State, viewer: Viewer) -> Str? {
  if viewer.game.match_id is not none { return "In a match, everyone asks in turn." }
  if not viewer.game.stage.is_over() { return "That game isn't over yet." }
  if db.games.find(it => it.follows, viewer.followed_id()) is not none {
    return "The next question has just been asked. Go back to the last game to join it."
  }

  none
}

// ## Matches

pub fn why_not_join_match(the_match: Match, user_id: Str) -> Str? {
  if the_match.barred_ids.has(user_id) { return "The host removed you from this match." }
  if the_match.stage is not :gathering { return "It's too late to join this match." }
  if the_match.member_ids.size >= most_members { return "This match is full." }
  none
}

pub fn why_not_remove_member(member: Member, person_id: Str) -> Str? {
  if member.the_match.stage is not :gathering { return not_gathering }
  if member.is_host() and person_id == member.id {
    return "The host can't leave before the start, but can call the match off."
  }

  if person_id != member.id and not member.is_host() {
    return "Only the host can remove another member."
  }

  none
}

const not_gathering = "This match isn't waiting to start."

// For lifting a bar, calling off and starting.
pub fn why_not_manage_gathering(member: Member) -> Str? {
  if not member.is_host() { return "Only the host can do that." }
  if member.the_match.stage is not :gathering { return not_gathering }
  none
}

pub fn why_not_start_match(member: Member, member_ids: [Text]) -> Str? {
  if why_not_manage_gathering(member) is some(reason) { return reason }
  if member.the_match.member_ids != member_ids {
    return "Someone has just joined or left. See who's here, and start again."
  }

  if member_ids.size < fewest_members { return "A match needs at least three members." }
  none
}

fn why_not_take_part(member: Member) -> Str? {
  if member.the_match.stage is not :playing { return "This match isn't being played." }
  if member.has_left() { return "You've left this match." }
  none
}

// Whether it's still that turn to ask, and its question hasn't been asked.
fn why_not_between_games(member: Member, turn: Int) -> Str? {
  if why_not_take_part(member) is some(reason) { return reason }
  if member.the_match.turn != turn { return "That turn to ask is already over." }
  if member.the_match.game_id is not none { return "A game is under way in this match." }
  none
}

// The limit on questions comes after this.
pub fn why_not_ask_in_match(member: Member, turn: Int) -> Str? {
  if why_not_between_games(member, turn) is some(reason) { return reason }
  if member.the_match.asker_id != member.id { return "It isn't your turn to ask." }
  none
}

// Passing is skipping one's own turn.
pub fn why_not_skip(member: Member, turn: Int, now: Moment) -> Str? {
  if why_not_between_games(member, turn) is some(reason) { return reason }
  if member.the_match.asker_id == member.id or member.is_host() { return none }
  if not member.the_match.has_stalled(now) {
    return "Only the host can skip a turn on its first day."
  }

  none
}

pub fn why_not_drop(member: Member, person_id: Str) -> Str? {
  if why_not_take_part(member) is some(reason) { return reason }
  if person_id != member.id and not member.is_host() {
    return "Only the host can drop another member."
  }

  if not member.the_match.remains(person_id) { return "They aren't in this match any more." }
  none
}

pub fn why_not_end_match(member: Member) -> Str? {
  if why_not_between_games(member, member.the_match.turn) is some(reason) { return reason }
  if not member.is_host() { return "Only the host can end the match." }
  none
}
