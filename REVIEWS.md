# Reviews

## 2027-01-08, of 39e1701
Two bugs, both in how a name is shown. I found no leaked secret, wrong total or lost move.

### What I tried
- **The built server:** a match of 11 members and 33 games, with the largest names and numbers, each question and chime sent several times at once, and five kills in mid-game. Every board and total agreed with a model. Also a stranger, a visitor, an admin, 200 wrong codes at once, bad arguments, a second server on the same folder, a data file cut short (it warns), and data saved by the first release.
- **The page:** numbers such as "1,000", "84.5", "1e3" and "８４", and "1.000" in a German browser; typing across a round's end; Back and Forward; outages and lost replies; two next questions at once; and sorting the history.
- **A warning left open** through others' moves, a restart and the end of a session. In Chromium, a quick double tap doesn't send it anyway, though a second tap half a second later can.

### Bugs
1. **One player's name can reverse the words and numbers on everyone else's screens.**
   - Input: create an account, pasting as its name "Eve" followed by U+202E, the invisible right-to-left override. In a game whose answer is 84, Eve hangs chime 1 at 61. In round 2, Ann, whose own chime rang at 50, looks at it and sends 55.
   - Right: "Eve's chime 1 rang at 61.", since NOTES.md says that what a warning says is true. Whatever is in a name, it shouldn't change the text around it.
   - Seen, in Chromium: `Eve.16 ta gnar 1 emihc s'`. With the same ending on Ann's name, a match's points of Quinn 3, Ann 2, Bo 1 and Cy 3 are drawn as `Quinn (asked) 3, Ann3 yC ,1 oB ,2`, so Ann seems to have 3. The line that names a game's winners, the looks and whose turn it is are garbled too. It takes a picture to see this, since `screen()` has the right text.
2. **A finished game credits the next question to the wrong namesake.**
   - Input: two players called Sam finish a game, as "Sam" and "Sam (2)". The second asks the next question, and Cy looks at the results.
   - Right: the asker is told apart from the other Sam. NOTES.md says that no two people in a game are shown under the same name, "wherever it names a person".
   - Seen: "Next, Sam asks", just above "Sam wins, exactly right.", which is the other Sam. The asker is "Sam (2)" everywhere else on that screen.

### For the owner to decide
Each of these follows NOTES.md or isn't ruled out by it, but could hurt a player. I saw each happen.
- **A match can be held up for four days by people who have left it.** Ann asks, and she and Bo go home, so the host drops both. Her game still waits for Bo in each of its four turns, and only Ann can go on before 24 hours are up. The host can't end a turn, call the game off or end the match.
- **A quizmaster can deny rivals their points, and a host their turns.** Ann ended the guessing as soon as Cy had guessed, so the two leaders scored nothing and she passed them. The host then skipped both remaining turns at once, which ended the match.
- **Names that are drawn exactly alike aren't always numbered.** "Mary Ann" and "Mary  Ann", with two spaces, are both drawn as "Mary Ann" in the results and the chart.
- **A warning misses a look whose reply hasn't come yet.** On a bad connection, Bo spent his look on a chime that rang at 50 and then sent 40, which was hung with no warning.
- **Hebrew names reorder a match's list of each game's points.** Two that are next to each other swap places, and have their points on the left, while the others' are on the right. The standings are fine.
- **Outside a match, one very long guess pushes "Off by" off a phone's screen,** as 1,000,000,000 does at 390 wide.

## 2027-01-08, of caa65f8
The code is as it was for the review above, so its two bugs stand. I looked where it didn't, and found one more, a small one that's also about names. I found no leaked secret, wrong number or lost move.

### What I tried
- **Accounts, on the built server:** staff inviting an address that's taken, or taking over an admin's invitation; joining with an address that's invited; disabling someone who is watching a game; and ADMIN_EMAIL set to a member's address.
- **A shared device, in Chromium:** signing out with a chime hung and an answer typed, and then going Back as the next person. Also a session that ends in mid-round, with the same person or a rival signing in.
- **The page, in Chromium:** typing before its script has come, while the round ends; holding Enter at a warning; pressing Remove twice; being removed and let back; a question typed before its asker is skipped; which notes a gust plays; nine ways to write a number in four languages; names with emoji, HTML or a NUL; widths from 320 to 1,200 with ten players; and a whole game over plain HTTP, as on a local network.
- **A long history:** 1,484 games and 380 matches, each listed in under 0.1 s. Also searching a short one.
- **Scenes:** lost, late and repeated questions, joins and looks; a tab that's hidden for up to 40 days; and random presses.
- **Not tried:** out/backup and the Dockerfile, since this copy of Stet can't run `stet deploy docker`.

### Bugs
1. **A rival can be shown under exactly the reader's own label, "(you)" included.**
   - Input: Eve creates an account with the name "Ann (you)". Quinn opens a match, and Eve and then Ann join. Quinn asks, with the answer 84. Eve guesses 84 and Ann 85, and Ann opens the match.
   - Right: Ann can tell which row is hers. NOTES.md says that no two people in a game are shown under the same name, and that they keep those names all through a match.
   - Seen: her standings have "1st Ann (you) 2" and "3rd Ann (you) 1", drawn alike. The game's points read "Quinn (asked) 2, Ann (you) 2, Ann 1", so she seems to share first place when she's last. The porch has two of "Ann (you)" as well, though there her own label is filled in. It takes a name that's chosen on purpose, and the totals are right.

### For the owner to decide
Each of these follows NOTES.md or isn't ruled out by it, but could hurt a player. I saw each happen.
- **In a match of three, whoever leads can win at once by dropping out.** After two of nine games, Bo, who wasn't the host, led by 4 to 3. He dropped out, and the screen said "Bo wins the match". The question that he confirmed doesn't say that it will end the match for everyone, so this can also happen by accident.
- **Removing the first of two namesakes looks like removing the other.** With "Sam" and "Sam (2)" on the porch, the quizmaster presses "Remove Sam". The porch still has "Sam", and "Removed" lists "Sam (2)", since they've swapped names. The right one was barred, but the screen invites the quizmaster to undo that and bar the wrong one.
- **A German, French or Brazilian browser refuses numbers as the app writes them.** "1,000,000" gets "Enter a whole number.", and so does the French "1 000" with a plain space. No number was saved wrongly.
- **"Give me an idea" replaces a question that's been typed,** without asking.
- **A name or a question can be invisible.** U+3164, a Hangul filler, passes as not blank, so the others read "Waiting for  and Bo."
