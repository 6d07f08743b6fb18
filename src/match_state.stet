// A match as it's saved, and how its turns to ask go round.
import server/store
import ../share/game { QuestionsEach, fewest_members }
import ../share/stage { MatchStage }
import ./state { add_once, is_valid_match }

// `match` is a keyword, so a value of this type is usually called `the_match`.
pub data Match {
  code: Text,
  opener_id: Text,
  opened_at: Moment,
  questions_each: QuestionsEach,
  member_ids: List<Text>,  // in the order that they joined, so the opener is first
  stage: MatchStage = :gathering,
  barred_ids: List<Text> = [],  // in the order that the host removed them
  former_ids: List<Text> = [],  // whoever left or was removed before the start

  // These mean nothing until the start.
  dropped_ids: List<Text> = [],  // members who have left since then
  turn: Int = 0,                 // how many turns to ask are over
  turn_began: Moment,
  asker_id: Text,              // whose turn it is
  later_ids: List<Text> = [],  // who has each of the turns after this one
  game_id: Text? = none,       // the game that's under way
  ended_at: Moment? = none,
}

pub fn Match.remains(self, id: Str) -> Bool { @member_ids.has(id) and not @dropped_ids.has(id) }

pub fn Match.remaining_ids(self) -> List<Text> {
  @member_ids.filter(id => not @dropped_ids.has(id))
}

// There's none once everyone has dropped out, as they can while a game is under way.
pub fn Match.host_id(self) -> Text? {
  claim match result {
    none => every id in @member_ids { @dropped_ids.has(id) }
    some(id) => not @dropped_ids.has(id) and any i in 0..@member_ids.size {
      @member_ids[i] == id and every earlier in 0..i { @dropped_ids.has(@member_ids[earlier]) }
    }
  }

  @member_ids.first_where(id => not @dropped_ids.has(id))
}

// Whom a list or an invitation calls the host. If everyone has dropped out, that's the opener.
pub fn Match.shown_host_id(self) -> Text { @host_id() else @opener_id }

// After a day, the others needn't wait for the host to skip a turn.
pub fn Match.has_stalled(self, now: Moment) -> Bool { now >= @turn_began + 24h }

pub fn Match.has_too_few(self) -> Bool { @remaining_ids().size < fewest_members }

// Who would ask once this turn is over.
pub fn Match.next_asker_id(self) -> Text? {
  if @has_too_few() { none } else { @later_ids.first() }
}

// Whom a game would seat if it were asked now.
pub fn Match.player_ids(self) -> List<Text> {
  claim if is_valid_match(self) and @stage is :playing and @game_id is none {
    2 <= result.size <= 10 and every id in result { result.count(other => other == id) <= 1 }
  }

  prove @member_ids.count(id => not @dropped_ids.has(id))
    <= @member_ids.count(id => id != @asker_id and not @dropped_ids.has(id))
      + @member_ids.count(id => id == @asker_id)
  @member_ids.filter(id => id != @asker_id and not @dropped_ids.has(id))
}

// Before the start. Only someone who has joined can be barred.
pub fn Match.remove(edit self, id: Str, bars_them: Bool) {
  claim if is_valid_match(old self) and @stage is :gathering { is_valid_match(self) }

  if @member_ids.has(id) { add_once(edit @former_ids, id) }
  @member_ids.retain(other => other != id)
  if bars_them and @former_ids.has(id) { add_once(edit @barred_ids, id) }
}

pub fn Match.start(edit self, now: Moment) {
  @later_ids = @member_ids.repeat(@questions_each)
  @asker_id = @later_ids.remove(0)
  @turn_began = now
  @stage = :playing
}

// A game that's called off leaves the turn with its asker.
pub fn Match.finish_game(edit self, game_id: Str, is_revealed: Bool, now: Moment) {
  require @stage is :playing and @game_id == game_id

  claim if is_valid_match(old self) { is_valid_match(self) }

  @game_id = none
  if is_revealed or @is_stranded() { @move_on(now) }
}

// A game that's under way plays on, so then the rest waits for `finish_game`.
pub fn Match.drop(edit self, id: Str, now: Moment) {
  claim if is_valid_match(old self) and old @stage is :playing { is_valid_match(self) }

  @dropped_ids.push(id)
  @later_ids.retain(other => other != id)
  prove if is_valid_match(old self) and @stage is :playing {
    every other in @later_ids { @member_ids.has(other) and not @dropped_ids.has(other) }
  }

  if @game_id is none and @is_stranded() { @move_on(now) }
}

// Whether this turn has lost its asker, or the players that it needs.
pub fn Match.is_stranded(self) -> Bool { @dropped_ids.has(@asker_id) or @has_too_few() }

pub fn Match.move_on(edit self, now: Moment) {
  @turn += 1
  if @next_asker_id() is none { return @end(now) }
  @asker_id = @later_ids.remove(0)
  @turn_began = now
}

pub fn Match.end(edit self, now: Moment) {
  @stage = :ended
  @ended_at = now
}

pub data MatchIndexes {
  code: store.Index<Text>,
  member: store.Index<Text>,
  opened: store.Index<(Text, Moment)>,  // by whom, and when
}

pub MatchIndexes is store.Indexes<Text, Match> {
  fn add_keys(edit self, _id: Text, the_match: Match) {
    claim every code: Text {
      @code.has(code) == ((old @code).has(code) or code == the_match.code)
    }

    claim every id: Text {
      @member.has(id) == ((old @member).has(id) or the_match.member_ids.has(id))
    }

    @code.add_unique(the_match.code)
    @opened.add((the_match.opener_id, the_match.opened_at))
    for id in the_match.member_ids { @member.add(id) }
  }
}
