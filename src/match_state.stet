// A match as it's saved.
import server/store
import ../share/game { QuestionsEach }
import ../share/stage { MatchStage }

// `match` is a keyword, so a value of this type is usually called `the_match`.
pub data Match {
  code: Text,
  opener_id: Text,
  opened_at: Moment,
  questions_each: QuestionsEach,
  member_ids: List<Text>,  // in the order that they joined, so the opener is first
  stage: MatchStage = :gathering,
  barred_ids: List<Text> = [],  // in the order that the host removed them
  former_ids: List<Text> = [],  // whoever left or was removed before the start
}

pub fn Match.host_id(self) -> Text? { @member_ids.first() }

pub data MatchIndexes {
  code: store.Index<Text>,
  opened: store.Index<(Text, Moment)>,  // by whom, and when
}

pub MatchIndexes is store.Indexes<Text, Match> {
  fn add_keys(edit self, _id: Text, the_match: Match) {
    @code.add_unique(the_match.code)
    @opened.add((the_match.opener_id, the_match.opened_at))
  }
}
