# Reviews

## 2027-01-09, second review, at d365450
No new bug. The code is as it was for the review below, so that one's bug and questions still stand.

### What I tried
All of it was on the built program, in a terminal, and where the review below didn't look.
- 120 random meets against a separate model: the words of 426 cards, the reserves with their order,
  marks and reasons, the count of those left out, previews, and the screen of exchanges. All matched.
- 100 sessions of 350 random keys. Each was sent all at once, key by key, and with the window
  shrinking as far as 1 by 1. None panicked, the three ways left the same board, and it reopened.
- Ctrl-Z straight after a change, and then resuming, `kill`, or closing the terminal. Four signals
  straight after a change. The change was always kept.
- Other terminals' codes for arrows, function keys and Alt, and thousands of keys during a long fill.
- Odd numbers, the largest limit, and names with quotes, broken UTF-8 or 70,000 letters. Whatever
  was accepted reopened. Wrong types in board.json, and odd folder arguments.
- A folder deleted and made again while open, a folder in place of either file, and reading back the
  board that's printed after a failed save.
- 200 athletes with every pair timed, and 1,000 who all tie. Filling 30 teams took under two seconds.

### For the owner to decide
I saw each of these, starting from the example meet. None breaks a written rule, but each could hurt.
1. **A slower runner can make her team faster.** Change Deandra Williams's straight from 12.62 to
   13.62. Team A goes from 52.82 to 52.62. She runs the bend, so her leg stays as it was, and her
   old time of 4.22 in the zone now counts as losing 0.24, and not 0.44. That follows README.md's
   formula. Should an exchange keep the loss that it had when it was timed?
2. **A pair counts as practiced with their hands the other way round.** Alecia to Brianna has one
   time, 3.98. On legs 2 and 3 both use the hand they prefer. Swap Team A's legs 1 and 2, and neither
   does, but the exchange is still "timed +0.27", and the team's 53.34 isn't an estimate. Untimed,
   it would be 0.60. NOTES.md says that one time serves in all three zones. Should it?
3. **Typing a new limit adds to the old one.** Edit Chantelle Reid, go to Event limit, type 4 and
   save. Her limit is 34, which in effect is none. The form does show 34. Should typing replace what
   was there, or a limit that high be questioned?
4. **On a slow connection, the left arrow can delete a race.** A terminal sends that key as Esc, `[`
   and `D`. With 80 ms after the Esc, the program turned to Open Girls and deleted it. It says so
   until the next key, and `u` undoes it until you quit. Should `D` ask first?
5. **Nothing on the screen says which meet is open.** `tmp/main meeet` makes that folder and shows
   "Nobody is here yet", as if the meet were lost. Two meets that were copied from one look the
   same. Should the title have the folder's name?
6. **Names with an accent are out of alphabetical order.** Add Ángel Diaz, Élise Brown and Zoe Ward.
   The squad ends with Zoe, Ángel and Élise. Should an accent be ignored for the order?
7. **Names with the surname first run together on a card.** Enter them as a register has them, and
   the reserves read "Brown, Kemesha, Clarke, Jodi-Ann, Gordon, Shanice". Should something other
   than a comma part them?

## 2027-01-09, at e1f4be2
One bug, which takes an unusual step to reach. None in the times, the fills, the rules or copying.

### What I tried
All of it was on the built program, in a terminal.
- 40 random sessions of 220 steps, at four window sizes, against a separate model of the rules. They
  moved, filled, copied, edited, deleted and undid, with sexes, classes and limits. The team on the
  screen, the file at the end and undoing everything all matched, and each fill was the fastest.
- Files that were empty, cut short, doubled, nested, in other encodings, or had repeated or unknown
  fields. Each was refused and left alone. Links, a second window, a hangup and a moved folder.
- Times at and past their limits, pasted text, and names that are wide, long, accented or look like
  the program's own words.
- 2,000 athletes with accented names. Filling six teams took under three seconds.

### Bugs
**1. After a meet's folder is renamed, two windows have one meet open, and one wipes out the other.**
- Input: Copy the example into `meet`, run `tmp/main meet`, and leave it open. Put that meet away
  with `mv meet meet-old`. In a second window run `tmp/main meet`, which starts an empty meet, and
  add Ann Lee with a straight of 12. She is now in meet/board.json. Press `t` in the first window,
  and then quit both.
- The right answer: Ann Lee is still in `meet`, or else a window refused or warned. NOTES.md says
  that only one copy of the program can have a meet open, and that what I entered is there when I
  come back (rule 6). You accepted that a save overwrites an edit to the file, but she was entered
  in the program.
- What it did: Neither window warned, and both exited with 0. meet/board.json has the example's ten
  athletes and no Ann Lee. The team that `t` added isn't in meet-old.

### For the owner to decide
I saw each of these. None breaks a written rule, but each could hurt.
1. **The cards go stale with no sign.** Press `c`, take a runner off with `r`, and quit.
   team-cards.txt still has her on that leg, and has no date. Should the program say that it's old?
2. **A copy's cards can't be told from the original's.** Raise Chantelle Reid's limit to 4, copy
   Class 2 Girls under the same name, swap legs 1 and 2 in the copy, and press `c`. Two cards are
   titled "Class 2 Girls: Team A", with different orders. You allowed races to share a name. Should
   a card have the race's number too?
3. **`d` in the reserves deletes a team.** With a reserve selected, `d` deletes Team A, though in the
   squad it deletes the selected athlete. `D` deletes the race. Neither asks, and after `q` neither
   can be undone. Should `d` do nothing there?
4. **Closing the terminal while NOT SAVED shows loses the unsaved changes.** The board is printed
   only to that terminal. Should it be written somewhere else as well?
5. **A name of only an invisible character is accepted,** such as a pasted zero-width space, though
   a blank one is refused. A fill then gives a leg to a runner who shows no name.
6. **A board.json that links outside its folder won't open.** Nothing is lost, but the message is
   meant for a programmer ("write `may read anything`"). A link to the whole folder works.
7. **A board.json that links to a missing file in its folder opens as an empty meet.** If the file
   then comes back, the first change replaces it. The example's ten athletes became one.

You have already ruled that names which only look alike are two athletes. The likeliest case is an
apostrophe, which phones curl: "D'Andre Hall" and "D’Andre Hall" were both accepted, and `f` put
both in one team. NOTES.md's question about copying a race whose runner has no events left is still
open.
