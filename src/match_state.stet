// A match as it's saved, and how its turns to ask go round.
import server/store
import ../share/game { QuestionsEach }
import ../share/stage { MatchStage }

// `match` is a keyword, so a value of this type is usually called `the_match`.
pub data Match {
  code: Text,
  opener_id: Text,
  opened_at: Moment,
  questions_each: QuestionsEach,
  member_ids: List<Text>,  // in the order that they joined, so the opener is first
  stage: MatchStage = :gathering,
  barred_ids: List<Text> = [],  // in the order that the host removed them
  former_ids: List<Text> = [],  // whoever left or was removed before the start

  // These mean nothing until the start.
  turn: Int = 0,  // how many turns to ask are over
  turn_began: Moment,
  asker_id: Text,              // whose turn it is
  later_ids: List<Text> = [],  // who has each of the turns after this one
  game_id: Text? = none,       // the game that's under way
  ended_at: Moment? = none,
}

pub fn Match.host_id(self) -> Text? { @member_ids.first() }

// Whom a game would seat if it were asked now.
pub fn Match.player_ids(self) -> List<Text> { @member_ids.filter(id => id != @asker_id) }

pub fn Match.start(edit self, now: Moment) {
  @later_ids = @member_ids.repeat(@questions_each)
  @asker_id = @later_ids.remove(0)
  @turn_began = now
  @stage = :playing
}

// A game that's called off leaves the turn with its asker.
pub fn Match.finish_game(edit self, is_revealed: Bool, now: Moment) {
  @game_id = none
  if is_revealed { @move_on(now) }
}

fn Match.move_on(edit self, now: Moment) {
  @turn += 1
  if @later_ids.is_empty() { return @end(now) }
  @asker_id = @later_ids.remove(0)
  @turn_began = now
}

fn Match.end(edit self, now: Moment) {
  @stage = :ended
  @ended_at = now
}

pub data MatchIndexes {
  code: store.Index<Text>,
  opened: store.Index<(Text, Moment)>,  // by whom, and when
}

pub MatchIndexes is store.Indexes<Text, Match> {
  fn add_keys(edit self, _id: Text, the_match: Match) {
    @code.add_unique(the_match.code)
    @opened.add((the_match.opener_id, the_match.opened_at))
  }
}
