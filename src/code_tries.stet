// Keeps anyone from guessing at the codes of games and matches.
import calls
import server/backend { User }
import server/rate
import ../share/codes
import ./access
import ./state { State, database }

// Past `max_keys` accounts would share their counts, so it's more than a server has room for.
const wrong_codes = rate.Rate { name: "wrong codes", n: 60, per: 5m, max_keys: 1_000_000_000 }

// A code whose try was within its sender's limit. Only `count` makes one, and access.stet looks up
// no other, so a route that takes a code can't skip the limit.
pub type TriedCode { pub readonly typed: Text }

// Only a wrong code is counted, since a page that shows an invitation keeps asking for it.
pub fn count(user: User, typed: Str) -> TriedCode {
  claim if succeeds { result.typed == typed }
  claim before rate.spend(_, key, _) { key == user.id }
  claim before rate.remaining(_, key) { key == user.id }

  // Each arm asks the meter once at most, so tries that come together act as if they took turns.
  is_allowed = match whose_code(database.state(), user.id, typed) {
    :own => true
    :others => rate.remaining(wrong_codes, user.id).n > 0
    :wrong => rate.spend(wrong_codes, user.id, 1)
  }

  if not is_allowed {
    fail calls.forbidden("You've tried too many wrong codes. Wait five minutes, and try again.")
  }

  TriedCode { typed }
}

type Whose = own | others | wrong

fn whose_code(db: State, user_id: Str, typed: Str) -> Whose {
  code = codes.normalize(typed)
  if db.matches.find(it => it.code, code) is some((_, the_match)) {
    return if the_match.member_ids.has(user_id) { :own } else { :others }
  }

  (_, game) = db.games.find(it => it.code, code) else return :wrong
  if access.is_in(game, user_id) { :own } else { :others }
}
