# Notes

## Open questions about the spec
There are none.

## Rules that must always hold

### Secrets
- Only a game's quizmaster and players see it, and only its members see a match. Staff and admins see no more than anyone else.
- A code shows someone who is signed in just its invitation: a game's question, quizmaster and head count, or a match's host, head count and questions each.
- Until guessing ends, a chime's number is seen only by its owner and anyone who spent their look on it, a final guess only by its owner, and the answer only by the quizmaster. Then everyone in the game sees them all.
- A chime rings exactly when the answer is at least its number. Everyone hears a round's chimes together once it has ended, and nobody sooner.

### Allowances
- Anyone who is signed in can ask a question, up to 100 in any 24 hours. README.md says what counts, and one asked exactly 24 hours ago no longer does. No account uses up another's allowance, of questions or of codes.
- An account gets at most 60 wrong codes answered in any five minutes. While it waits, a right code gets the same reply as a wrong one, even for a next question, unless the account is already in that game or match. Neither a right code nor a try while waiting counts.

### Gathering
- A game has 2 to 10 players, each in one seat, and its quizmaster doesn't play. A match has 3 to 11 members, and gathers by a game's rules, with its host as the quizmaster.
- People join by themselves, and only the quizmaster takes someone else out. Nobody joins after the start, or leaves a game then.
- Someone whom the quizmaster removes is barred from that one game, even if they had just left, and its code, link and invitation tell them so. Nobody else is barred, and nobody who is barred has a seat. Only the quizmaster sees the bars or lifts one, and only until the start. Lifting a bar seats nobody.

### Playing
- Nobody can change a question or its answer once it's asked, not even the quizmaster.
- A game goes through three rounds, the final guesses and the reveal, in that order. Only its quizmaster starts it or calls it off, and nothing that's done in it changes another game.
- A player hangs at most one chime in each round, makes at most one final guess, and looks at most once, at one chime that a rival has hung. None of those can be changed.
- A number is saved only as it was typed, at most once, and only for the turn in which it was typed.
- A turn, which is a round or the final guessing, ends by itself when the last player has taken it. Once someone has taken it, the quizmaster may end it early. So may a player who has taken it, but only after 24 hours, or when everyone it still waits for has left the game's match. Someone who has left may still move until it ends.

### Names
- No two people in a game or a match are shown under the same name, and everyone sees the same names, wherever a person is named. A member keeps their name in all of a match's games. Whoever asks a game's next question has their name in that game, or is numbered after its people.
- No name can copy the mark on a reader's own entry, or change the order in which anything around it is drawn. A Hebrew or Arabic name still reads from right to left.

### Warnings
- A warning goes only by that game's chimes that have been heard and whose numbers its player can see. It never uses any other, since even a warning with no number would let them find one.
- A new chime is wasted if one of those rang at that number or higher, and a final guess is hopeless if one rang at a higher number. If one stayed silent at that number or lower, a chime there is wasted and a guess is hopeless. Just those moves wait for "Send it anyway".
- A warning truly names the highest of those chimes that rang, or the lowest that stayed silent, and never calls the answer hopeless. Nobody else learns of it.

### Matches
- Each member has 1, 2 or 3 turns to ask, which go round in joining order. Only the member whose turn it is can ask.
- A match has at most one game under way, which starts at once with just the other members who remain. It has no code and no next question.
- A reveal moves the turn to ask on, so each scores at most once. Calling a game off scores nothing, and leaves the turn with its asker unless they have left.
- Between games, a turn to ask is lost if its asker passes or the host skips them, or if any remaining member does from 24 hours after it began. A late or repeated press never costs another turn.
- At a reveal, a player who guessed scores a point for each guess, their own included, that was no closer than theirs. The quizmaster scores a point for each guess. A total is exactly those points, so nothing shown of a match depends on a number that's still secret.
- After the start, a member may drop out for good, or the host may drop them. The host is the earliest member who remains.
- Someone who has left stays in a game that's under way, which still scores, and loses their later turns and seats. They keep their points and place, and can still win. Of later games they see only the standings.
- A match ends only between games: when no turn is left, when fewer than three remain, or when the host ends it. Standings go by total, and equal totals share a place. First place wins, unless no game was revealed.

## Other rules that a user would notice
- Names match if, as they're shown, they differ only in the case of A to Z or in spaces at the ends, so "Émile" and "émile" don't. The later one loses those spaces, and gets " (2)" on its right, or the lowest higher number that's free. The order is the quizmaster or host, the others as they joined, and then the barred, so a number can change when someone leaves before the start.
- A name is shown without Unicode's direction overrides, embeddings and isolates, and with a space for a new line or paragraph. Its accents aren't limited, even if a pile of them streaks the lines nearby.
- A typed code may be in either case, and anything in it but the letters A to Z is ignored.
- A game starts only with the players whom its quizmaster was shown. If someone has just joined or left, they have to press again.
- A look can be spent in any turn, even on a chime that hasn't been heard yet. Everyone sees which chime it was spent on.
- "Change it", Escape and a second press of Enter close a warning, and leave the number in the form. A warning also closes when its turn ends, and nothing is sent.
- Whoever misses a round plays on, and whoever misses the guessing has no place. Equally close guesses share a place.
- A game that's called off has no winner and reveals nothing. It no longer shows which chimes rang.
- A browser plays no sound until its page has been clicked or typed in. Everything that's heard is also written, but for a peal at the reveal, which means nothing.
- When a game is over, the first of its people to ask the next question invites all the rest. That stands until its quizmaster calls it off, even if it's never started. Another can then be asked from either game, and invites the people of both.
- The first screen lists every game that's under way and the last three to end, and every match that isn't over, even for someone who has left it. History keeps each revealed game and each match that had a winner, and counts a shared win as a win.
- The host can't leave a match that's still gathering, but can call it off. Nobody drops out of one that has ended.
- Calling off a match's game doesn't restart its asker's 24 hours.
- A match's finished game shows the standings as they are now, with equal totals in joining order. Its results have each guess's points beside it, and its miss under it. In any other game the miss has its own column, where there's room.
