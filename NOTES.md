# Notes

## Rules that must always hold
1. A predicted time is exactly the sum of the parts shown with it, in hundredths of a second.
2. Wherever the time of a team, one of its parts or a reserve appears, on the screen or on a card,
   it's whole and so is its label. It's labeled as an estimate just when it rests on a run or an
   exchange that I haven't timed.
3. Nobody has two legs in one race, whether for one team or for two, or a leg in a race that they
   sit out.
4. Nobody is entered in more events than their limit.
5. Nobody has a leg for which they aren't eligible by sex and class, or has legs in two classes.
6. A fill never moves a runner I placed and never runs anyone up. It gives the fastest team that can
   be made that way.
7. I can read what a move does to both teams before I make it, even when one is left without a time.
8. A move, a fill or a copy keeps the times that I entered, who sits out and every other race. A race
   and its copy are two races, so a change to one's teams never reaches the other.
9. One `u` undoes a whole copy.
10. `D` deletes a race only once I confirm.
11. What I entered is there when I come back. A save never replaces a file that can't be read, or a
    board that this window didn't read or save.
12. Every athlete and every race has a name that can be seen, and no two athletes have the same name.

## Other rules
- Two races may share a name, which suits a heat and a final.
- The sizes of the estimates are judgment, and aren't fitted to any data.
- An exchange counts as practiced once it has a time. Ann to Bev is not Bev to Ann. A pair has one
  time, which serves in all three zones. A new one replaces it, and a blank erases it.
- A sex may be typed in either case. Any other spelling of a sex or a class, even "girl" or "02", is
  refused. Neither is ever guessed from a name.
- The squad, a race's heading and its cards show a sex and a class whole. A heading that's too long
  loses the word "Race", and then the end of the race's name.
- Reserves who would run up keep their place and their mark even if they can't run now. They and the
  others are each in order of name.
- The count of those left out for a blank has everyone whom filling in blanks could put in that
  list, even if they sit out or are at their limit. A boy with no class isn't counted for girls.
- A reserve who can't run has one reason: sitting out, or else the limit, or else a leg in another
  class, which the list calls "barred".
- Someone who has a leg has to be taken off it before they can sit that race out. Sitting out is
  remembered while a sex or a class hides them from the race.
- When a change of sex or class is refused, so is all else in its form. The refusal names one athlete
  who would break rule 5, and the race as it was named before. A change that only makes a runner run
  up is accepted.
- The original counts against its copy for rule 5, so a race that has a class and any runners can't
  be copied into another class.
- After a copy the cursor is among the teams, even if `N` was pressed in the reserves. If no copy is
  made, the cursor stays where it was, and a runner who was picked up is still held.
- A time for 100 m is from 5 to 60 seconds, and one in the zone from 1 to 20, so that a misplaced
  point is caught. A third decimal place is refused, and not rounded.
- A name is kept as it was typed. The way that names are compared, in which "Strauß" is "Strauss",
  also orders the squad and matches the names in board.json.
- An event limit can't be set below the events already entered.
- The squad shows an event count whole for any limit up to 999. A longer one may end in an ellipsis.
- A move's preview and its report give each team that it changes, in order, with its old time if it
  had one. A team with no time before or after is left out. The athlete's name is shortened to make
  room.
- A fill's report gives as many teams as fit the window, in order, and says how many more there are.
  If a team couldn't be completed, the reason follows, and is the first to be given room. It names
  the first such team, and counts the reserves that a fill could still use, and then any more who
  could run up now. That longer reason is worded more briefly after teams that were filled, and has
  the line to itself if even their count wouldn't fit beside it.
- `F` goes on past a team that it can't complete, and doesn't keep anyone back for another race. So
  fill the race that matters most first.
- A card drills the pairs that never practiced before the others, and the worst of each kind first.
  Its reserves are those who could be given a leg, in the screen's order and with its marks. A team
  with no runners has no card.
- A card's reserves are broken into lines of 72 columns, only between names. A name that's too long
  for a line gets one to itself.
- The cards are replaced each time `c` is pressed, and not when the board changes. If there are
  none, their file is left empty.
- Deleting an athlete opens their legs and erases their exchanges. Deleting a team reletters those
  after it. Only `D` asks first, since undo goes back to when the program started.
- Any key but a plain `y` closes `D`'s question and does nothing else, as does a paste. Ctrl-C,
  Ctrl-Z and Ctrl-L do their usual jobs, and aren't an answer.
- Only one copy of the program can have a meet's folder open.
- A save that reached board.json and then failed counts as this window's last, for rule 11.
- Any save that fails shows NOT SAVED and is tried again. The reason is below the board, except during
  a move's preview, or while the last key's own report is there. If it still fails at the end, the
  board is printed and the exit code is 1.
- A dialog is as wide as the window, so it covers all of any time and its label, or none of them.
- A key that's pressed with Alt is never a command. Terminals send one as Esc and that key, so a key
  that comes within 50 ms of Esc is read that way too.
- The window has to be at least 72 by 15. A smaller one ignores what's typed, apart from `q` and the
  terminal's own keys such as Ctrl-C. When it grows, the cursor, any form and any report are as they
  were.
- Leaving a field and coming back doesn't make typing replace its value a second time.
- While a form is open, `q` doesn't quit at any size, and the board's keys aren't offered.
