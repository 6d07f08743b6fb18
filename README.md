# Chimes Before the Storm

A number guessing game for a quizmaster and 2 to 10 friends, in one room or over several days.

The quizmaster asks a question and seals its answer, which becomes the wind. Friends join by a link or a code. In each of three rounds they hang a chime at a secret number, and then everyone hears whose rang, each on its own note. Each player gets one look at a rival's number. If the chimes whose numbers they know show that a new one would be wasted, or that a guess can't be right, the app asks before it saves that move. The closest final guess wins, a chart shows every chime, and anyone can ask the next question.

For a whole evening, open a match. Its 3 to 11 members join once, and take turns to ask one, two or three questions each. The app seats everyone in each game, shows what each guess scored and keeps the totals. NOTES.md has the rules in full.

## Limits
Each account has its own allowance, and is told when it has met one.
- **100 questions in any 24 hours,** counting next questions, those in matches and those that were called off. Opening a match counts as one. A restart keeps this count.
- **60 wrong codes in any five minutes,** whether they're typed, opened as a link or sent to join. It then has to wait before trying any code but those of its own games and matches, which play on. A restart forgets this count.

## Starting it
It's written in Stet. Its tests and `stet run --watch` need Node 22.15 or later, and a few tests need Chromium.

    stet run --watch    # serves it at http://127.0.0.1:8081, and prints the mail that it would send
    stet test           # runs the tests, and with --scripts also opens the built server's page
    stet prove          # proves the claims

It needs no settings. Create an account with the code that's printed. To try a game alone, use three browser profiles.

## What's proved
The proofs take Stet's store and sign-in on trust. They cover calls that finish, and say nothing of how long one takes. A call that's accepted can still fail to be saved, as on a full disk.

Several rules below depend on these three things, which aren't proved:
- **A match's turns to ask:** that they go round in joining order, that each member gets the right number, and so whether any are left. These are only tested.
- **When a match's 24-hour waits begin.** That's only tested, for a turn to ask and for a game's first round.
- **How the page draws things.** The proofs stop at what it's sent and what it works out.

### What's saved
These hold for every change that this build saves, even by a call that's added later. They aren't checked of data that another build saved.

| Rule | Where |
|-|-|
| Nobody can change a question, its answer or its code, or take back a chime, a look or a guess | src/rules.stet |
| A player gets at most one chime in each round, one look at a rival's chime, and one guess after the third round. Nobody moves for someone else | src/rules.stet |
| The quizmaster can't join their own game, and nobody joins or leaves after the start | src/rules.stet |
| A game never skips a stage or goes back, though it can be called off | src/rules.stet |
| A game has at most ten players, nobody has two seats, and it starts with at least two | src/rules.stet and valid.stet |
| A player whom the quizmaster takes out is barred, and nobody who is barred has a seat. Only the quizmaster sets or lifts a bar, and only before the start | src/rules.stet and valid.stet |
| Nobody asks a question or opens a match once their count for the last 24 hours has reached 100 | src/rules.stet. The counting is only tested |
| A round, or the guessing, ends as soon as every player has moved | src/rules.stet and valid.stet |
| People join a match by themselves, and only before the start. It has at most eleven members, each once, and starts with at least three | src/match_rules.stet and valid.stet |
| Only a match's host starts it, calls it off, or sets or lifts a bar. Nobody who is barred is a member | src/match_rules.stet and valid.stet |
| A match's game is asked by the member whose turn it is, and seats exactly the other members who remain | src/match_rules.stet |
| A match has at most one game under way. Its reveal ends that turn to ask, so no turn scores twice | src/valid.stet |
| Between games, the present turn is lost only if its asker passes or leaves, the host skips it, a remaining member skips it after 24 hours, or fewer than three remain | src/match_rules.stet |
| A member drops out for good, by their own choice or the host's | src/match_rules.stet |
| A match ends only between games, and only when no turn is left, fewer than three remain or the host ends it | src/match_rules.stet |
| A match never waits for a game that's over. Between games, it never waits for an asker who has left, or with too few to play | src/valid.stet |

### What each call does
| Rule | Where |
|-|-|
| Anyone who is signed in and under the limit can ask a question, and it's sealed with the answer that they sent | src/games.stet |
| They can ask a game's next question exactly when they were in that game, it's over, it isn't in a match, and it has no next question yet but ones that were called off | src/games.stet |
| A code finds its own game and no other. It lets a newcomer in exactly when that game is gathering, has room and hasn't barred them | src/access.stet and lobby.stet. Tidying up a typed code, and the limit on wrong codes, are only tested |
| Before the start, a player can leave, which bars nobody. The quizmaster can remove one, which bars just that person, even if they've left already. Lifting a bar seats nobody | src/lobby.stet |
| Whatever is done in a game changes only that game, and the match that it's in | src/games.stet, lobby.stet, turns.stet and moves.stet |
| Starting, ending a turn early and calling a game off are accepted exactly when NOTES.md allows them, and lead to the right stage. A game starts with just the players that the quizmaster's page listed | src/turns.stet |
| A player who has taken a turn can end it at once if it waits only for people who have left its match. If it waits for anyone else, only the quizmaster can end it on its first day | src/turns.stet and rules.stet |
| A chime, a look or a guess is accepted exactly when it's that player's to make, and is saved as it was sent. A chime or a guess ends its turn exactly when it's the last | src/moves.stet |
| Opening a match, joining, leaving, removing, lifting a bar, calling off and starting are accepted exactly when NOTES.md allows them, and change only that match | src/match_lobby.stet |
| Asking in a match, passing, skipping, dropping and ending are accepted exactly when NOTES.md allows them. They change only that match, except that asking adds its game, sealed with the answer that was sent | src/match_turns.stet |
| A question, a pass or a skip is refused unless it names the present turn, so a second press can't skip the next one | src/match_turns.stet. That the page names the turn that it showed is only tested |
| Calling off a match's game leaves the turn as it was, unless its asker has left or too few remain | src/turns.stet |

### What people are sent
A *board* is what the server sends one person about a game, and a *scoreboard* is what it sends them about a match. A game's *secrets* are its answer, its chimes' numbers and its guesses.

| Rule | Where |
|-|-|
| Everyone in a game gets its board, and nobody else does. It marks its reader, and no other player, as "you" | src/board.stet |
| A chime whose round has ended rang exactly when the answer is at least its number. Before that, or once the game is called off, it's only shown as hung | src/board.stet |
| A board shows a chime's number to its owner and those who looked, a guess to its owner, and the answer to the quizmaster. At the reveal, it shows them all to everyone | src/board.stet |
| A board has the next question's code, if there is one | src/board.stet |
| Only the quizmaster's board lists who is barred, and only until the start | src/board.stet |
| No two people on a board have the same name, ignoring the case of A to Z, spaces at the ends and direction controls. Two names can still look alike. A look names a chime's owner as the rest of the board does | src/board.stet and names.stet. Who gets which number, and that it's the same on everyone's board and all through a match, are only tested |
| The invitation that's drawn on a game's screen gives the next asker their name on that board, or if they aren't on it, a name that nobody there has | src/next_asker.stet. That the invitation comes, that the page asks for it by that game, and which number a newcomer gets, are only tested |
| Until the reveal, a board gives away nothing about a chime's number but whether it rang, except to its owner and those who looked. That goes for the quizmaster too | src/secrecy.stet |
| Until the reveal, a board tells a player nothing about the answer but which chimes rang, and tells nobody another's guess. A game that's called off is never revealed | src/secrecy.stet |
| A game's secrets don't affect another game's board, an invitation, or the first screen's lists. Nor do they affect what any action in a game or a match replies or saves | src/no_leaks.stet. It leaves out the calls for accounts, and any new call until that's added there |
| Until a game is revealed, its secrets don't affect any scoreboard, or the history of matches | src/no_leaks.stet |
| Someone's list of games has all of theirs that are under way, and nobody else's | src/games.stet. Which ended ones it has is only tested |
| The history has just its reader's revealed games, each with its answer and their guess. It gives them first place exactly when nobody came closer | src/history.stet. The other places are only tested |
| All of a match's members get its scoreboard, even those who have left, and nobody else does | src/scoreboard.stet |
| Each total is exactly that member's points from the match's revealed games. Places go by total, and first place wins once the match has ended, unless no game was revealed | src/scoreboard.stet and points.stet |
| A scoreboard lists only revealed games that its reader was in, with the right points | src/scoreboard.stet. That it lists all of those games, and all their people, is only tested |
| Someone who has left a match isn't told who asks next, nor who asks now unless they're in that game | src/scoreboard.stet |

### What the page works out
These go by the last board that the page received. On a slow connection, that may not have a look that was just spent.

| Rule | Where |
|-|-|
| A game's results have everyone who guessed, in order of place, and a guess is first exactly when none is closer | site/src/results.stet and share/scoring.stet. The other places are only tested |
| In those results, a guess gets a point for each guess that was no closer, itself included | site/src/results.stet. That points are shown, and only in a match, is only tested |
| The range under "What you know" holds just the answers that fit the heard chimes whose numbers the player sees | site/src/clues.stet. Wording the range is only tested |
| A number gets a warning exactly when one of those chimes makes it a wasted chime or a hopeless guess | site/src/warnings.stet and clues.stet |
| What a warning says of a chime is true. A guess that could be the answer gets no warning, and nor does a chime that could either ring or stay silent | site/src/warnings.stet. That it names the highest that rang or the lowest that stayed silent, and its second line, are only tested |
| The page sends a chime or a guess only once that very number has been checked, and any warning has been accepted. Checking and warning tell the server nothing | site/src/app.stet and turn_panel.stet. This takes Stet's dialog and its model of a page on trust |

## What's checked as it runs
That only staff can set someone else's name, and that no game has the same code as a match, are checked at each change, and tested, but not proved. The other named rules in src/rules.stet are checked at each change as well as proved.

## What's only tested
- That the routes for accounts give away no secret. src/access.tests plays a game twice with different secrets, and compares what every route sends the others: during a round, after it, while guessing, once the game is called off, across a next question, and in a match. It can't make a password reset succeed, so that's left out.
- That a game's code is hard to guess, and the limit on wrong ones. The compiler does see to it that a code has been through that limit before src/access.stet looks it up.
- That one account's questions and tries leave another's allowance alone.
- The rest of a board: whose name is whose, who has moved, where each player looked, and which buttons it offers. Likewise whether an invitation offers a place, and whose move the first screen says it is.
- The rest of a scoreboard: its names, who asks now and next, who is barred, and which buttons it offers. Likewise which matches the first screen and the history list, and what they say of each. src/match_state.tests compares whole matches with a plain model.
- That a group still has just one next question after several have been called off.
- Moves and presses that are made at once, screens that are out of date, lost replies, crashes and restarts.
- That the page sends what was typed or pressed, once, and for the turn in which it was typed, even if a warning is open as that turn ends.
- That no name changes the order of the text around it. src/names.tests checks each screen's text by Unicode's rules, and measures a game's points in Chromium. Finding a name's direction controls is only tested too.
- That only the reader's own entry has their mark, which is a drawn badge.
- What the screens show, including where the chart draws each chime. The sound is only tested to wake at a press, and to play without an error.

Nothing stops a quizmaster from telling someone the answer, or from joining with a second account. Whoever runs the server can read its files.

## The code
- src/ is the server. Start with state.stet and rules.stet, and for matches, match_state.stet and match_rules.stet. access.stet says who may see what, and permissions.stet who may do what.
- site/ is the page, which starts in site/src/app.stet. share/ has what both use.
- Anyone can create an account, with a code that's mailed to them. Staff can invite members and disable them. Admins give roles, and can demote or disable each other. Neither sees more of a game than anyone else.

The page uses Stet's look, icons, avatar, data_table, dialog, toasts and relative_time. Stet has no part for charts. Each game's points in a match are a list and not a data_table, since eleven columns wouldn't fit on a phone. It leaves out tooltips, since every mark has its number beside it, tabs, since the chart's two scales are one drawing, and menus, since no screen has enough buttons to need one.

## Putting it online
Stet's pages are experimental, and `stet doc KNOWN.pages` lists their known bugs.

For a hosting service, run `stet release --verify --target x86_64-linux-gnu` and then `stet deploy docker`, which adds a Dockerfile and out/backup. Ship everything in out/, and give it these settings. `stet doc DEPLOY BACKUPS` has the rest.
- HOST=0.0.0.0 serves other machines, and PORT is 8080 by default. HOSTS lists the names that people call it by, separated by commas, such as notes.example.com or a router's nas.lan or nas.fritz.box. The server refuses any other, apart from an address or a local name such as localhost.
- STET_BEHIND_PROXY=https says that a proxy in front of it handles TLS. With no proxy, as on a local network, set it to `none`. Passwords and cookies then travel unencrypted.
- DATA is the folder that it saves in, which has to be on a disk that lasts. After the first start, set DATA_THERE=1, so that it won't start empty if that disk is missing. Back it up with `out/backup --from FOLDER --to NEW_FOLDER`, and never with cp.
- ADMIN_EMAIL and ADMIN_PASSWORD add an admin. Use an address that's yours, since its mail can reset the password. If no admin can sign in, a new address adds another.
- SMTP is the mail relay's HOST:PORT, and SMTP_LOGIN is user:password@HOST if it needs a login. MAIL_FROM is the sender's address, and SITE_URL is where a mail's links lead.
