# Reviews

## 2027-01-09, at e1f4be2
One bug, which takes an unusual step to reach. None in the times, the fills, the rules or copying.

### What I tried
All of it was on the built program, in a terminal.
- 40 random sessions of 220 steps, at four window sizes, against a separate model of the rules. They
  moved, filled, copied, edited, deleted and undid, with sexes, classes and limits. The team on the
  screen, the file at the end and undoing everything all matched, and each fill was the fastest.
- Files that were empty, cut short, doubled, nested, in other encodings, or had repeated or unknown
  fields. Each was refused and left alone. Links, a second window, a hangup and a moved folder.
- Times at and past their limits, pasted text, and names that are wide, long, accented or look like
  the program's own words.
- 2,000 athletes with accented names. Filling six teams took under three seconds.

### Bugs
**1. After a meet's folder is renamed, two windows have one meet open, and one wipes out the other.**
- Input: Copy the example into `meet`, run `tmp/main meet`, and leave it open. Put that meet away
  with `mv meet meet-old`. In a second window run `tmp/main meet`, which starts an empty meet, and
  add Ann Lee with a straight of 12. She is now in meet/board.json. Press `t` in the first window,
  and then quit both.
- The right answer: Ann Lee is still in `meet`, or else a window refused or warned. NOTES.md says
  that only one copy of the program can have a meet open, and that what I entered is there when I
  come back (rule 6). You accepted that a save overwrites an edit to the file, but she was entered
  in the program.
- What it did: Neither window warned, and both exited with 0. meet/board.json has the example's ten
  athletes and no Ann Lee. The team that `t` added isn't in meet-old.

### For the owner to decide
I saw each of these. None breaks a written rule, but each could hurt.
1. **The cards go stale with no sign.** Press `c`, take a runner off with `r`, and quit.
   team-cards.txt still has her on that leg, and has no date. Should the program say that it's old?
2. **A copy's cards can't be told from the original's.** Raise Chantelle Reid's limit to 4, copy
   Class 2 Girls under the same name, swap legs 1 and 2 in the copy, and press `c`. Two cards are
   titled "Class 2 Girls: Team A", with different orders. You allowed races to share a name. Should
   a card have the race's number too?
3. **`d` in the reserves deletes a team.** With a reserve selected, `d` deletes Team A, though in the
   squad it deletes the selected athlete. `D` deletes the race. Neither asks, and after `q` neither
   can be undone. Should `d` do nothing there?
4. **Closing the terminal while NOT SAVED shows loses the unsaved changes.** The board is printed
   only to that terminal. Should it be written somewhere else as well?
5. **A name of only an invisible character is accepted,** such as a pasted zero-width space, though
   a blank one is refused. A fill then gives a leg to a runner who shows no name.
6. **A board.json that links outside its folder won't open.** Nothing is lost, but the message is
   meant for a programmer ("write `may read anything`"). A link to the whole folder works.
7. **A board.json that links to a missing file in its folder opens as an empty meet.** If the file
   then comes back, the first change replaces it. The example's ten athletes became one.

You have already ruled that names which only look alike are two athletes. The likeliest case is an
apostrophe, which phones curl: "D'Andre Hall" and "D’Andre Hall" were both accepted, and `f` put
both in one team. NOTES.md's question about copying a race whose runner has no events left is still
open.
