# Notes

## Open questions about the spec
Each has the answer that the app gives today.

- **Should a name's accents be limited?** No, they're all drawn. So a name with dozens piled on one letter can leave a thin streak over the lines above and below it, though it moves and reorders nothing. Cutting the pile short would take a limit that no ticket gives.

## Rules that must always hold

### Who may see what
- Only a game's quizmaster and its players can see it. Staff and admins look after accounts, and see no more of a game than anyone else.
- Someone who is signed in and has a game's code can see its question, who asked it and how many have joined, unless they have to wait.
- An account gets at most 60 wrong codes answered in any five minutes, by all the ways that take a code. It's then told to wait, and the right code of a game or a match that it isn't in gets the same reply as a wrong one. Those that it's in play on.
- Until the start, the quizmaster alone sees who is barred. After that, nobody does.
- Until guessing ends, a chime's number is seen only by its owner and by anyone who spent their look on it, so never by the quizmaster.
- Until guessing ends, only the quizmaster sees the answer, and only its owner sees a final guess.
- Once a round has ended, everyone in the game hears whose chime rang, all together. Until then nobody does, so it doesn't pay to go last.
- A chime rings exactly when the answer is at least its number.
- When guessing ends, everyone in the game sees the answer, every chime and every guess.
- No two people in a game are shown under the same name, and everyone in it sees the same names, wherever it names a person. That includes whoever asks its next question, who has their name in that game, or is numbered after its people if they weren't in it.
- Wherever a reader's own entry is marked, the mark is one that no name can copy.
- A name never changes how anything else on the screen reads. Whatever is in it, everything around it is drawn in the same order as with a plain English name. A Hebrew or Arabic name still reads from right to left.

### Who may do what
- Anyone who is signed in can ask a question, and is that game's quizmaster.
- An account asks at most 100 questions in any 24 hours, counting next questions, those in matches and those called off. Opening a match counts as one. One asked exactly 24 hours ago no longer counts, and a restart forgets none.
- Nothing that one account asks or tries uses up another's allowance.
- Nobody can change a question or its answer once it's asked, not even the quizmaster.
- The quizmaster doesn't play in their own game.
- Nobody is put in a game by someone else, unless they joined its match, and only the quizmaster can take someone else out.
- Someone whom the quizmaster removes is barred from that one game, even if they left just before the press. Leaving by oneself bars nobody.
- Someone who is barred from a game has no seat in it, and only its quizmaster can set or lift a bar.
- A bar can be lifted until the start. That seats nobody: the person may then join by themselves, if there's room.
- A game is played by 2 to 10 players, besides its quizmaster, and nobody has two seats.
- Nobody joins or leaves once a game has started.
- A game goes through three rounds, the final guesses and the reveal, in that order, and never goes back.
- Only the quizmaster can start a game or call it off.
- Whatever is done in a game, such as starting it, ending a turn early, calling it off or removing a player, changes no other game.
- A turn, which is a round or the final guessing, ends by itself when the last player has taken it.
- A turn that someone has yet to take is ended only by the quizmaster, or after 24 hours by a player who has taken it. That protects every player, except one who has left the game's match.
- A player hangs at most one chime in each round, during that round, and nobody can move it.
- A player looks at most once in a game, at one chime that a rival has hung, and sees none of their others.
- A player makes at most one final guess, after the third round, and nobody can change it.
- A number is saved only as it was typed, at most once, and only for the turn in which it was typed.

### Warnings
- A number that a player sends is checked against the chimes that have been heard in that game and whose numbers they can see, in a match too.
- A warning never uses a chime whose number its player can't see, since even one with no number would let them find it. So a move that only a rival's secret chime settles goes through in one press.
- A new chime is wasted if one of those rang at that number or higher, or stayed silent at that number or lower.
- A final guess is hopeless if one of those rang at a higher number, or stayed silent at that number or lower.
- Either is saved only once its player has been warned and has pressed "Send it anyway". Any other number goes through in one press.
- A warning names the highest of those chimes that rang, or the lowest that stayed silent.
- What a warning says is true, and a guess that is the answer is never called hopeless.
- Nobody else learns that a player was warned.

### Matches
- Only a match's members see it. Someone who is signed in and has its code sees its host, its head count and its questions each, unless they have to wait.
- A match gathers by a game's rules, with its host as the quizmaster. It's played by 3 to 11 members, and nobody joins after the start.
- Namesakes are numbered in the order that they joined the match, and keep those names in all its games.
- Each member has 1, 2 or 3 turns to ask, which go round in joining order. Only the person whose turn it is can ask.
- A match has at most one game under way, and each turn to ask scores at most once.
- A match's game starts at once, with every other remaining member. Nobody is seated in it unless they joined the match themselves and remained when it was asked. It has no next question, and no code of its own.
- A reveal moves the turn on. Calling a game off scores nothing, and leaves the turn with its asker.
- Between games, a turn is lost if its asker passes or the host skips them, or if any remaining member does from 24 hours after it began. A late or repeated press never costs another turn.
- At a reveal, a player who guessed scores a point for each guess, their own included, that was no closer than theirs. The quizmaster scores a point for each guess.
- Each total is exactly that person's points from the match's revealed games. Nothing shown of a match depends on a number that's still secret.
- After the start, a member may drop out for good, or the host may drop them. A game under way keeps its people, and still scores.
- Once everyone whom a turn still waits for has left the match, any player who has taken that turn may end it at once. Until one does, someone who has left may still move.
- Someone who has left loses their later turns and seats. They keep their points and place, and see the standings but nothing else of later games: not who asks now or next, nor each game's points.
- The host is the earliest member who remains.
- A match ends only between games: when no turn is left, when fewer than three remain, or when the host ends it.
- Standings go by total, and equal totals share a place. First place wins, unless no game was revealed.

## Other rules that a user would notice
- Answers, chimes and guesses run from 0 to 999,999,999,999, so none is negative.
- Whoever's final guess is closest wins, above or below. Equally close guesses share a place.
- One person may have two accounts, even as quinn@ and quinn+2@ at one host. Each counts as a person of its own.
- A typed code may be in either case, and anything in it but the letters A to Z is ignored.
- A right code doesn't count toward the limit on tries, and nor does one that's told to wait. A restart forgets the count. Someone who has to wait can't join a next question either, and its invitation says so.
- A game's code, link and invitation tell someone who is barred that they were removed, even once it has started. Only someone who has joined a game can be barred from it.
- A game that's not in a match names its quizmaster and then its seated players, in the order that they joined. Anyone whose name matches one already shown gets " (2)" after it, or the lowest higher number that makes it unique. So a number can change when someone leaves. An account's own name doesn't change.
- A name is shown without any of Unicode's invisible direction overrides, embeddings or isolates that are in it, and with a space in place of a new line or paragraph. A namesake's number is always on the name's right.
- Names match if, as they're shown, they differ only in the case of A to Z or in spaces at the ends, which a numbered name loses. Those that only look alike, such as "Émile" and "émile", aren't numbered. In the quizmaster's list, those who are barred are numbered after the players.
- A game starts only with the players whom its quizmaster was shown. If someone has just joined or left, they have to press again.
- A look can be spent in any turn, even on a chime that hasn't been heard yet. Everyone sees which chime it was spent on.
- "Change it" leaves the number in the form. So do Escape and a second press of Enter. A warning closes when its turn ends, and nothing is sent.
- A turn can't be ended early until someone has taken it. Whoever misses a round plays on, and whoever misses the guessing has no place.
- A game that's called off has no winner and reveals nothing. It no longer shows which chimes rang.
- A browser plays no sound until its page has been clicked or typed in. Everything that's heard is also written, but for a peal of every player's note at the reveal, which means nothing.
- When a game that's not in a match is over, the first of its people to ask the next question invites all the rest. If that one is called off, another can be asked from either game, and invites the people of both.
- A next question that's never started stands until its quizmaster calls it off. The others can ask afresh, but have to pass that code round themselves.
- The first screen lists every game that's under way, and the last three to end. History keeps each one that wasn't called off, and a shared win counts as a win.
- The first screen also lists every match that's gathering or being played, even for someone who has left it. History keeps each match that had a winner.
- The host can't leave a match that's still gathering, but can call it off. Nobody drops out of one that has ended.
- Calling a game off doesn't restart its asker's 24 hours. If they have left the match meanwhile, the turn moves on.
- Someone who has left a match can still win it. Those on equal totals are listed in joining order.
- A game's results show its match's standings as they are now, and not as they were at its reveal.
- The results of a match's game have each guess's points beside it, and its miss under it. Those of any other game have no points, and have the miss in its own column, or under the guess where there's no room for that, as on a phone.
