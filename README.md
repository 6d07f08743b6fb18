# Chimes Before the Storm

A number guessing game for a quizmaster and 2 to 10 friends, in one room or over several days.

The quizmaster asks a question and seals its answer, which becomes the wind. Friends join by a link or a code. In each of three rounds they hang a chime at a secret number, and then everyone hears whose rang, each on its own note. Each player gets one look at a rival's number. The closest final guess wins, a chart shows every chime, and anyone can ask the next question. NOTES.md has the rules in full.

## Starting it
It's written in Stet. Its tests and `stet run --watch` need Node 22.15 or later, and a few tests need Chromium.

    stet run --watch    # serves it at http://127.0.0.1:8081, and prints the mail that it would send
    stet test           # runs the tests, and with --scripts also opens the built server's page
    stet prove          # proves the claims

It needs no settings. Create an account with the code that's printed. To try a game alone, use three browser profiles.

## What's proved
The proofs are about calls that return, and take Stet's store and sign-in on trust.

| Rule | Where |
|-|-|
| Nobody can change a question or its answer, or move a chime, a look or a guess | src/rules.stet, for every mutation |
| A player gets one chime in each round, one look at a rival's chime, and one guess after the third round. Nobody moves for someone else | The same |
| The quizmaster can't join their own game, nobody joins or leaves after the start, and a game never skips a stage or goes back, though it can be called off | The same |
| A chime or a guess is accepted exactly when it's that player's to make, and is saved with the number that was sent | src/moves.stet |
| Once its round has ended, a chime rings exactly when the answer is at least its number | src/access.stet, for the function that decides. Putting that on the screen is only tested |
| Only a game's own people get its board, which is the query behind its screen | src/board.stet |
| Until guessing ends, the board tells nothing of a chime's number but which side of the answer it's on, except to its owner and those who looked | src/secrecy.stet |
| Until then it also tells a player nothing of the answer but which chimes rang, and tells nobody what another has guessed | The same |
| A guess takes first place exactly when none is closer | share/scoring.stet. Collecting the guesses is only tested |
| The range under "What you know" holds just the answers that fit the player's clues | site/src/clues.stet. Collecting the clues and wording the range are only tested |

## What's only tested
- That no other query, mutation or refusal gives away a secret. src/access.tests plays a game twice with different secrets, and compares what the others are sent.
- Who may end a turn early, the limits on players, the next question, and the history.
- Moves that are made at once, screens that are out of date, lost replies, crashes and restarts.
- What the screens show, including where the chart draws each chime. The sound is only tested to play without an error.

Nothing stops a quizmaster from telling someone the answer, or from joining with a second account. Whoever runs the server can read its files.

## The code
- src/ is the server. Start with state.stet and rules.stet. access.stet says who may see what, and permissions.stet who may do what.
- site/ is the page, which starts in site/src/app.stet. share/ has what both use.
- Anyone can create an account, with a code that's mailed to them. Staff can invite members and disable them. Admins give roles, and can demote or disable each other. Neither sees more of a game than anyone else.

The page uses Stet's look, icons, avatar, data_table, dialog, toasts and relative_time. Stet has no part for charts. It leaves out tooltips, since every mark has its number beside it, tabs, since the chart's two scales are one drawing, and menus, since no screen has enough buttons to need one.

## Putting it online
Stet's pages are experimental, and `stet doc KNOWN.pages` lists their known bugs.

For a hosting service, run `stet release --verify --target x86_64-linux-gnu` and then `stet deploy docker`, which adds a Dockerfile and out/backup. Ship everything in out/, and give it these settings. `stet doc DEPLOY BACKUPS` has the rest.
- HOST=0.0.0.0 serves other machines, and PORT is 8080 by default. HOSTS lists the names that people call it by, separated by commas, such as notes.example.com or a router's nas.lan or nas.fritz.box. The server refuses any other, apart from an address or a local name such as localhost.
- STET_BEHIND_PROXY=https says that a proxy in front of it handles TLS. With no proxy, as on a local network, set it to `none`. Passwords and cookies then travel unencrypted.
- DATA is the folder that it saves in, which has to be on a disk that lasts. After the first start, set DATA_THERE=1, so that it won't start empty if that disk is missing. Back it up with `out/backup --from FOLDER --to NEW_FOLDER`, and never with cp.
- ADMIN_EMAIL and ADMIN_PASSWORD add an admin. Use an address that's yours, since its mail can reset the password. If no admin can sign in, a new address adds another.
- SMTP is the mail relay's HOST:PORT, and SMTP_LOGIN is user:password@HOST if it needs a login. MAIL_FROM is the sender's address, and SITE_URL is where a mail's links lead.
