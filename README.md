# Relay Legs

A sprint coach's board for placing runners in 4 x 100 m relay teams, in a full-screen terminal. The
four fastest children don't always make the fastest team, so it weighs bends, standing starts and
how well each pair passes the baton.

```
╭ Race 1 of 2: Class 2 Girls ──────────────────╮╭ Reserves, for the start ─────╮
│ Team A                                1 of 2 ││ Jodi-Ann Clarke       13.41  │
│ 1 start    Brianna Campbell     timed  13.52 ││ Kemesha Brown         13.88  │
│   baton    never practiced   estimate  +0.40 ││ Latoya Henry      est 14.23  │
│ 2 straight Alecia Grant         timed  12.31 ││ Monique Palmer        14.20  │
│   baton    never practiced   estimate  +0.50 ││ Shanice Gordon    est 14.45  │
│ 3 bend     Deandra Williams     timed  13.10 ││ Tiana McKenzie        14.25  │
│   baton    4.22 in the zone     timed  +0.44 ││                              │
│ 4 straight Chantelle Reid       timed  12.55 ││                              │
│ Predicted                    estimate  52.82 ││                              │
```

## Running it
    stet build
    mkdir -p meet && cp -n example/board.json meet/    # leave this out to start with nobody
    tmp/main

`tmp/main FOLDER` opens another meet. Every change is saved in the folder's board.json.

The example's Team A is its four fastest on the straight. Press `r` on each runner and then `f`, and
you get a team that's 1.11 seconds faster.

| Key | What it does |
|-|-|
| `1` `2` `3` | Shows the squad, the exchanges or the teams |
| `a` `Enter` `d` | In the squad: adds, edits or deletes an athlete |
| arrows | Move among the legs, and over to the reserves |
| `Enter` | Picks a runner up or puts them down, gives a reserve the underlined leg, or times a baton |
| `r` | Sends a runner to the reserves |
| `s` | Has a reserve sit this race out, or brings them back |
| `f` `F` | Fills the open legs of this team, or of each team in the race in turn |
| `t` `d` | Adds a team, or deletes the one at the cursor. In the reserves, `d` does nothing |
| `n` `e` `D` `[` `]` | Adds, edits or deletes a race, or turns to another. `D` asks first, and only `y` confirms |
| `N` | Copies this race, with its teams and who sits out |
| `c` | Saves every team's card, with its pairs to drill, in the folder's team-cards.txt |
| `u` `?` `q` | Undoes, lists the keys, quits |

On a slow connection, a key that arrives in pieces can still be read as other keys. The left arrow
is Esc, `[` and `D`, so it may close a form, turn to another race and ask whether to delete it.

Before you give a runner a leg, and again afterward, the line below the board shows what that does
to each team's time. So does `r`, afterward. A time that rests on an estimate is followed by "est",
and a team that loses its time goes to "open".

    Leg 2 Alecia Grant: Team A 52.82 est to 53.76 est, Team B 53.77 est to 52.54 est
    Leg 1 Brianna Campbell: Team A 52.82 est to open, Team B 53.88 est

## Forms
In any field but a name, typing or pasting replaces the old value if it's the first thing that you
do there. To mend the old value, begin with Backspace or a move within the field, such as Left or
End. Passing through a field changes nothing. A refusal doesn't start a field afresh, so if you type a
limit of 1, have it refused and type 3, the field reads 13.

## If board.json is changed elsewhere
A save replaces board.json only if it holds exactly the text that this window last read or saved, or
if it's missing. If you edit it while the meet is open, or another meet takes its folder's name, the
file is left alone and the window shows NOT SAVED. It keeps trying, so put the file back or move it
away, and your board is saved. If you quit first, your board is printed, and you can copy it from
there.

- The file is checked just before it's replaced, so another program's save at that same instant can
  still be lost. Two windows of this program on one computer take turns.
- A window notices only when it has something to save, and never loads the other board.
- team-cards.txt isn't checked. `c` replaces it with this window's cards, even while NOT SAVED shows.

## Copying a race
`N` opens a form with this race's name, sex and class, any of which you can change. The copy comes
straight after the original, with the same runners on the same legs and the same people sitting out.
From then on it's a race of its own.

A copy is one more event for each of its runners, so a heat and its final are two. The whole copy is
refused if one of them has no events left, isn't of a sex and a class that it takes, or would have
legs in two classes. The form says who. In the example that's Chantelle Reid, until you take her off
her leg or raise her limit.

## Sex and class
The forms for an athlete and for a race end with a sex, g or b, and a class from 1 to 4, where 1 is
the oldest. Either may be blank.

- A race with a sex takes only that sex. One with a class takes that class and the next younger, who
  are running up. A race's blank takes anyone, but an athlete's blank doesn't meet a race that asks.
- A child runs in only one class at a meet. While she has a leg in one, the reserves of any other
  list her as "barred". Races with no class don't count.
- The reserves leave out anyone of the wrong sex or class, and say how many are left out only for a
  blank. Those who would run up come last, and are marked "up", as their legs are.
- Only you run someone up. `f` and `F` keep her there, and fill the other legs from the race's own
  class. If that falls short, they say how many more could run up.
- A change of sex or class is refused if someone would be left with a leg that they can't have.

In board.json, an athlete or a race may have a `"sex"` of `"girl"` or `"boy"`, and a `"class"` that's
a number from 1 to 4. A blank is left out, so an older meet opens with them all blank. A file with
any other value, or with a runner who isn't eligible, is refused and left alone.

    {"name": "Alecia Grant", "straight": 12.31, "sex": "girl", "class": 2}
    {"name": "Class 2 Girls", "sex": "girl", "class": 2, "teams": [[null, null, null, null]]}

## Names
No two athletes can have the same name. Any run of spaces, of any kind, counts as one space. Case,
spaces at the ends and invisible characters, such as a zero-width space or a soft hyphen, are
ignored. A letter with an accent is the same letter whether it's typed as one character or two. A
board.json that has two athletes of one name is refused and left alone, so mend it by hand.

A name of nothing but spaces and invisible characters is blank, for a race too. A form refuses it. A
board.json that has one is refused and left alone, even if an older version wrote it. Only the
characters that Unicode calls default ignorable count as invisible, so a name of just a blank Braille
cell (U+2800), or of an accent with no letter, is accepted and may show as nothing.

Names that differ in any other way are two athletes, however alike they look. "AleciaGrant" isn't
"Alecia Grant", and nor is that name with a Cyrillic A. A child who is entered under both could be
given two legs in one race.

## How a time is predicted
It's four legs plus three exchanges, each in hundredths of a second.

| Part | What you time | The estimate if you haven't |
|-|-|-|
| Legs 2 and 4 | 100 m straight, flying start | None, since everyone needs this time |
| Leg 3 | 100 m bend, flying start | The straight + 0.25 |
| Leg 1 | 100 m bend, standing start | The bend + 0.90 |
| An exchange | The baton through the 30 m zone | 0.40, and 0.10 for each runner not using the hand they prefer |

The legs already cover the whole lap, so a timed exchange adds only what it loses: its time in the
zone, less 20 m at the giver's pace on the straight and 10 m at the receiver's, to the nearest
hundredth. A very good one gains time. The baton is in the right hand on legs 1 and 3, and in the
left on 2 and 4.

Time a pair again after either one's straight changes, since what they lose is worked out from it.

## What's proved
These hold for a meet of any size. They don't rule out a panic (an internal error), unless they say
so. They cover what the program works out. Reading your keys and forms before that, and drawing the
screen or writing a file after it, are only tested.

**Every board,** whether filled, arranged by hand, copied or read from a file:
- Nobody has two legs in one race, or is in more events than their limit.
- Someone who sits a race out has no leg in it.
- Everyone who has a leg is of a sex and a class that the race takes, and nobody has legs in two
  classes.
- No two athletes share a name. Which spellings count as one name is only tested.
- Every leg, exchange and sitting out is of someone in the squad.

**What you enter**
- Adding, editing or deleting an athlete keeps everyone else's times and limits, and the exchanges
  among them. Adding or editing one keeps every exchange and team, and who sits out. An edit that's
  refused changes nothing.
- Editing a race keeps the squad, every leg and who sits out. A valid form is refused just when one
  of the race's runners would be ineligible or in two classes, and then nothing changes.
- Copying a race adds one straight after it, with the same teams, legs and people sitting out. It
  keeps the squad, your times, the original and the other races. A valid form is refused just when a
  runner would be over their limit, ineligible or in two classes, and then nothing changes.
- Timing a pair, or erasing its time, changes only that pair. Having someone sit out, or bringing
  them back, doesn't change who else sits that race out.
- Deleting a team or a race removes the one at the cursor, and keeps the other teams and the squad.
  For a race, that's done only at a press of `y`. That `D` has asked about that race first is only
  tested.

**Predictions**
- A team has a predicted time just when all four legs have runners, and it's exactly the sum of its
  seven parts.
- Each part has the size given above, and is an estimate just when you haven't timed that run or
  that pair. A team's time is an estimate just when one of its own parts is.
- A team's eight lines (four legs, three exchanges and the total) have those times and labels, and
  name each leg's runner. None of those times or labels is left out when the team is handed over to
  be drawn.
- An exchange is called "never practiced" just when it's untimed.
- A leg counts as "up" just when its runner is running up. Printing the mark is only tested.
- A reserve's time for a leg has the right size and label. That it's the time for the underlined leg
  is only tested.

**Cards**
- Each team with a runner has its eight lines on a card, with every time whole and after its label.
  The runners' names and hands on those lines are only tested.
- The pairs to drill are just those that are untimed or lose more than 0.20, and no reserve's name
  is split over two lines. That those two lists reach the card is only tested.

**Moves**
- A race's reserves are just those of its sex and classes who have no leg in it. One can run unless
  they sit it out, are at their limit or have a leg in another class.
- A move changes just the legs that it names. It keeps the athletes, their times, the exchanges, who
  sits out and the other races.
- It's refused only for a reserve who can't run, and then the board stays as it was.
- A move's preview and its report agree. Both give the old and new times of each team that it
  changes, unless the team has neither. A fill's report has the teams that it filled.
- They list those teams in order, until the next wouldn't fit. A time is followed by "est" just when
  it's an estimate, and a team that loses its time goes to "open". Each team's letter, and that a
  long name can't push a time off the line, are only tested.

**Fills**
- A fill never runs anyone up.
- Filling a team fills all of its open legs whenever enough reserves can run without running up, and
  otherwise changes nothing. Choosing and placing one team's runners can't panic.
- No other way to fill those legs with such reserves has a faster predicted time.
- It changes only that team's open legs, so it keeps everyone's leg, your times and who sits out.
- `F` does that for each team in turn, from the reserves that the teams before it left.
- A fill that falls short finds the first team that's still open. It counts that team's open legs,
  the reserves that it could still use, and those who could run up. The message is only tested.

**The files**
- Nothing is saved to board.json unless, when the program started, that file was accepted or wasn't
  there.
- A save writes only on the condition that the file is still missing, or still holds this window's
  own text. That's what it read at the start or has since tried to write, and after a save has worked
  it's just that save's text. That a failed save's text counts only if it reached the file, and that
  the window remembers its text from one save to the next, are only tested.
- Any board can be turned into the file's text without a panic.
- The cards that are sent to be saved are those of the board as it is then.

## What's only tested
- That each key does its job on what's selected, and that Enter makes the move that was previewed.
- What the terminal finally shows: which teams are on the page and under which heading, and that no
  narrow window or dialog cuts a team's or a reserve's time or its label. Tests read and add up the
  screen after random keys and at random window sizes.
- That the line below the board is the right one for the moment, and that both teams of a move fit
  on it. Tests read it after random moves and fills, at random widths, and around dialogs.
- The order of the reserves, their marks and reasons, and the count of those left out for a blank.
- That an edit of an athlete's sex or class is refused only when it has to be, and whom a refusal
  names.
- That `N` copies the race on the screen with what's in its form, where the cursor goes, that one `u`
  undoes it, and whom its refusal names.
- That a sex and a class are shown whole, and that no mark cuts a time or its label.
- The rest of a card: its title, its marks, who its reserves are, where their lines break, and the
  order and wording of its drills. That `c` replaces the old cards, even if there are now none.
- When typing replaces a field's value, that any key but `y` just closes `D`'s question, that `d`
  does nothing in the reserves, and which names count as blank.
- That a form comes back from a small window as it was, and that `q` doesn't quit while one is open.
- The forms, undo, the screens of the squad and the exchanges, and that deleting an athlete leaves
  the others on the same legs.
- That each change is saved and reads back as it was, and saving with signals, power cuts and a full
  disk. That saving carries on once a changed file is put back, and two windows saving at once.
- A meet of 500 athletes and 120 teams, which is filled in about three seconds, and then has each
  race copied.

## What's checked at run time
- Each time, name, limit, sex and class is checked as it's typed or read from the file. The file's
  teams are entered by the same rules as yours, and one that breaks a rule is refused.
- If a bug made the program look for a race, a team or an athlete that isn't on the board, it would
  panic, and not give a wrong answer.
