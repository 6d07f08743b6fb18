# Chimes Before the Storm

This is a number guessing game for a quizmaster and 2 to 10 friends, who play in their browsers, in one room or over several days.

The quizmaster asks a question and seals its answer, which becomes the wind. In each of three rounds, every player hangs a chime at a secret number, and it rings if the answer is at least that number. Everyone hears whose chime rang, but only you know where you hung yours. Once in a game, you may look at the number on one rival's chime. Then everyone guesses, and the closest guess wins, whether it's above or below.

For a whole evening, you can open a match, in which 3 to 11 friends take turns to ask and the app keeps the score. NOTES.md has the rules in full.

## Play a first game
The app is written in Stet, and this command also needs Node 22.15 or later. Run it in the project's folder, and leave it running:

    stet run --watch

1. **Create three accounts.** Open http://127.0.0.1:8081 in three separate browser profiles, since the tabs of one profile share an account. In each, press "Create an account". Use the names Quinn, Ann and Bo, the addresses quinn@example.com, ann@example.com and bo@example.com, and the password `a-password`. When you press "Join", no mail is sent, and the terminal prints a code under "Your code to join". Enter that, and press "Join" again.
2. **Ask.** Quinn presses "Ask a question", types "How many steps are there in my building?" with the answer 84, and presses "Seal the answer". His screen shows the game's code.
3. **Join.** Ann and Bo each type that code in the box that says "A friend's code", and press "Find the game" and then "Join the game". Quinn presses "Start with 2 players".
4. **Hang two rounds of chimes.** Each player types a number and presses "Hang the chime". A round is heard once both have done so.

   | Round | Ann's chime | Bo's chime |
   |-|-|-|
   | 1 | 50 rings | 120 is silent |
   | 2 | 100 is silent | 70 rings |

5. **Look.** Ann's screen says "The wind is from 50 to 99." She presses "Look" on Bo's second chime, and then "Spend my look". She sees that it rang at 70, so her screen now says "The wind is from 70 to 99."
6. **Hang the last chimes.** Ann hangs hers at 85, and it's silent. Bo hangs his at 80, and it rings.
7. **Guess.** Ann types 78 and Bo types 95, and each presses "Lock it in". All three screens show that the wind was 84, and say "Ann wins, off by 6." A chart shows every chime, and anyone can press "Ask the next question".

If you try a number that your chimes have already ruled out, the app warns you before it saves the move.

## Limits
- An answer, a chime or a guess is a whole number from 0 to 999,999,999,999. A question has up to 200 characters, and a name up to 100.
- An account can ask 100 questions in any 24 hours, counting next questions, those in matches and those that were called off. Opening a match counts as one. A restart keeps this count.
- An account can try 60 wrong codes in any five minutes, whether they're typed, opened as a link or sent to join. It then has to wait before it tries any code but those of its own games and matches. A restart forgets this count.

Nothing stops a quizmaster from telling someone the answer, or from joining with a second account, which counts as another person. Whoever runs the server can read its files.

## What's proved, and what's only tested
`stet prove` proves the claims, and `stet test --scripts` runs the tests, which need Node too, and in some cases Chromium.

The three rules in SPEC.md are proved:
- **Until guessing ends, a chime's number is sent only to its owner and to anyone who spent their look on it.** No call of a game or a match tells the others more than whether it rang. That the calls for accounts give nothing away is only tested, and a new call isn't covered until it's added to src/no_leaks.stet.
- **A chime rings exactly when the answer is at least its number,** once its round has ended, unless the game is called off.
- **Nobody can change the answer,** not even the quizmaster, by any call.

These are proved too, apart from what each says is only tested:
- Until guessing ends, the answer is sent only to the quizmaster, and a final guess only to its owner. Only a game's people can open it, and only a match's members can open the match.
- A player gets at most one chime in each round, one look and one guess, and each is saved as it was sent. A game never skips a stage or goes back, though it can be called off.
- Joining, leaving, removing someone, lifting a bar, starting, ending a turn early and calling off are accepted exactly when the rules allow. Tidying up a typed code is only tested.
- In a match, the same goes for asking, skipping, dropping and ending. That its turns go round in joining order, that each member gets the right number of them, and when its 24-hour waits begin, are only tested.
- A guess is first exactly when none is closer. The other places in a game are only tested. Each total in a match is exactly that member's points from its revealed games, and its places and winners follow from the totals.
- No two people in a game are sent under the same name, though two names can still look alike. Who gets which number, and the names on a match's screen, are only tested.
- A number gets a warning exactly when the chimes that its player knows make it wasted or hopeless, and what the warning says of a chime is true. This goes by what their page last received, which on a slow connection may lack a look that was just spent.
- Nobody asks once their count of questions has reached 100. The counting is only tested.

Two rules are checked at every change, and aren't proved: only staff can set someone else's name, and no game has the same code as a match.

Take anything else as only tested. That includes the limit on wrong codes, that a code is hard to guess, presses that come at once, lost replies, crashes and restarts. It also includes all that the page draws, such as its buttons, the chart and right-to-left names, and that it sends what was typed. The sound is only tested to wake at a press and play without an error.

The proofs take Stet's store, its sign-in and its model of a page on trust. They cover calls that finish, and don't check data that another build saved. A call that's accepted can still fail to be saved, as on a full disk.

## Putting it online
Stet's support for web pages is experimental, so try each new release in a browser before others use it.

Run `stet release`, and add `--target x86_64-linux-gnu` to build for a Linux server from another kind of machine. Copy everything in out/ to the server, and start `out/main` with these environment variables:
- HOST=0.0.0.0 serves other machines, and PORT is 8080 by default. HOSTS lists the names that people call it by, such as chimes.example.com, separated by commas. The server refuses any other, apart from an address or a local name such as localhost.
- STET_BEHIND_PROXY=https says that a proxy in front of it handles TLS. With no proxy, as on a local network, set it to `none`. Passwords and cookies then travel unencrypted.
- DATA is the folder that it saves in, which has to be on a disk that lasts. After the first start, set DATA_THERE=1, so that it won't start empty if that disk is missing.
- SMTP is the mail relay's HOST:PORT, and SMTP_LOGIN is user:password@HOST if it needs a login. MAIL_FROM is the sender's address, and SITE_URL is where a mail's links lead. Anyone can create an account, but only if the server can mail them a code.
- ADMIN_EMAIL and ADMIN_PASSWORD add an admin. Use an address that's yours, since its mail can reset the password. If no admin can sign in, a new address adds another. Staff can invite and disable members, and admins give roles and can demote or disable each other.

For a hosting service, release with `--verify` too, and then run `stet deploy docker`, which adds a Dockerfile and out/backup. Back up the data with `out/backup --from FOLDER --to NEW_FOLDER`, and never with cp while the server runs. Some copies of Stet can't make those two files. With one of those, run `out/main` directly, and stop it before you copy its folder.

## The code
The server is in src/, the page is in site/, and share/ has what both use. AGENTS.md says where to start reading, and where each subject's tests are.

The page uses Stet's look, icons, avatar, data_table, dialog, toasts and relative_time. Stet has no part for charts. Each game's points in a match are a list and not a data_table, since eleven columns wouldn't fit on a phone. The page leaves out tooltips, since every mark has its number beside it, tabs, since the chart's two scales are one drawing, and menus, since no screen has enough buttons to need one.
