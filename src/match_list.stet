// Listing someone's matches, for the first screen and the history.
import fields
import server/backend { User }
import ../share/stage { MatchStage }
import ./access
import ./access { Member }
import ./names { ShownNames }
import ./permissions
import ./scoreboard
import ./state { State }

pub data ListedMatch {
  key id: Text,
  questions_each: Int,
  host: Text,
  opened_at: Moment,
  stage: MatchStage,
  has_left: Bool,
  is_my_turn: Bool,  // to ask
}

export query under_way(user: User, db: State) -> List<ListedMatch> {
  own = access.matches_of(db, user).filter(it => it.the_match.stage is :gathering | :playing)
  own.map(member => describe(db, member))
}

fn describe(db: State, member: Member) -> ListedMatch {
  the_match = member.the_match
  ListedMatch {
    id: member.match_id,
    questions_each: the_match.questions_each,
    host: ShownNames.in_match(db, the_match).name_of(the_match.shown_host_id()),
    opened_at: the_match.opened_at,
    stage: the_match.stage,
    has_left: member.has_left(),
    is_my_turn: permissions.why_not_ask_in_match(member, the_match.turn) is none,
  }
}

pub data PastMatch {
  id: Text,
  questions_each: Int,
  winners: List<Text>,
  ended_at: Moment,
  total: Int,
  place: Int,
}

pub PastMatch is fields.Fields

// Those that had a winner.
export query past(user: User, db: State) -> List<PastMatch> {
  ended = access.matches_of(db, user).filter(it => it.the_match.stage is :ended)
  ended.map(member => look_back(db, member)).filter(it => not it.winners.is_empty())
}

pub fn look_back(db: State, member: Member) -> PastMatch {
  the_match = member.the_match
  members = scoreboard.show_members(db, member, ShownNames.in_match(db, the_match))
  me = members.first_where(it => it.is_me) else panic("a member is in the standings")
  PastMatch {
    id: member.match_id,
    questions_each: the_match.questions_each,
    winners: scoreboard.winners(db, member, members).map(it => it.name),
    ended_at: the_match.ended_at else panic("a match is dated when it ends"),
    total: me.total,
    place: me.place,
  }
}
