# Relay Legs

Relay Legs helps a school's sprint coach choose 4 x 100 m relay teams, in a full-screen terminal. The
four fastest children don't always make the fastest team, so it weighs bends, standing starts and
how well each pair passes the baton. You enter the times that you have, and it predicts each team's
time, fills open legs and saves team cards with the pairs to drill.

```
╭ Race 1 of 2: Class 2 Girls ──────────────────╮╭ Reserves, for the start ─────╮
│ Team A                                1 of 2 ││ Jodi-Ann Clarke       13.41  │
│ 1 start    Brianna Campbell     timed  13.52 ││ Kemesha Brown         13.88  │
│   baton    never practiced   estimate  +0.40 ││ Latoya Henry      est 14.23  │
│ 2 straight Alecia Grant         timed  12.31 ││ Monique Palmer        14.20  │
│   baton    never practiced   estimate  +0.50 ││ Shanice Gordon    est 14.45  │
│ 3 bend     Deandra Williams     timed  13.10 ││ Tiana McKenzie        14.25  │
│   baton    4.22 in the zone     timed  +0.44 ││                              │
│ 4 straight Chantelle Reid       timed  12.55 ││                              │
│ Predicted                    estimate  52.82 ││                              │
```

## Your first team
Build the program, and start it with the name of a new folder. Each folder holds one meet, and every
change is saved in its board.json as you go.

    stet build
    tmp/main practice

1. **Enter the athletes.** For each row below, press `a` and type the fields, with Enter after each.
   Press just Enter for a blank, and Ctrl-S to save. Only a name and a straight are needed.

   | Name | Straight | Bend | Start | Hand |
   |-|-|-|-|-|
   | Ann | 12.00 | 12.30 | 13.10 | r |
   | Bev | 12.55 | | | r |
   | Cas | 13.00 | 13.11 | | l |
   | Dee | 11.90 | | | |
   | Eve | 13.20 | 13.40 | 14.00 | |

2. **Time an exchange.** Press `2`, go up to Ann and press Enter twice, which opens "Ann to Bev".
   Type 3.80, the baton's time through the 30 m zone, and press Enter.
3. **Add a race.** Press `3` and then `n`. Type Open Girls, and press Ctrl-S.
4. **Fill the team.** Press `f`. The line below the board reads "Filled: Team A 51.69 est", where
   "est" means that the time rests on an estimate. Eve leads off, though she's the slowest on the
   straight.
5. **Try a change.** Press Right to go to the reserves. The line now shows what Enter would do:
   "Leg 1 Cas: Team A 51.69 est to 51.80 est". That's slower, so press Left to leave it.
6. **Save the cards.** Press `c`, and then `q` to quit. This is now in practice/team-cards.txt:

```
Open Girls: Team A
==================
1 start     Eve               right hand     timed  14.00
  baton     never practiced               estimate  +0.40
2 straight  Dee               left hand      timed  11.90
  baton     never practiced               estimate  +0.40
3 bend      Ann               right hand     timed  12.30
  baton     3.80 in the zone                 timed  +0.14
4 straight  Bev               left hand      timed  12.55
Predicted                                 estimate  51.69

Pairs to drill
  [ ] Eve to Dee (right hand to left): never practiced
  [ ] Dee to Ann (left hand to right): never practiced

Reserves
  Cas
```

The picture at the top is of a larger example, which you can open like this. With no folder named,
the program uses `meet`.

    mkdir -p meet && cp -n example/board.json meet/
    tmp/main

Its Team A is its four fastest on the straight. Press `r` on each runner and then `f`, and you get a
team that's 1.11 seconds faster.

## Keys
| Key | What it does |
|-|-|
| `1` `2` `3` | Shows the squad, the exchanges or the teams |
| `a` `Enter` `d` | In the squad: adds, edits or deletes an athlete |
| arrows | Move among the legs, and over to the reserves |
| `Enter` | Picks a runner up or puts them down, gives a reserve the underlined leg, or times a baton |
| `r` | Sends a runner to the reserves |
| `s` | Has a reserve sit this race out, or brings them back |
| `f` `F` | Fills the open legs of this team, or of each team in the race in turn |
| `t` `d` | Adds a team, or deletes the one at the cursor. In the reserves, `d` does nothing |
| `n` `e` `D` `[` `]` | Adds, edits or deletes a race, or turns to another. `D` asks first, and only `y` confirms |
| `N` | Copies this race, with its teams and who sits out |
| `c` | Saves every team's card, with its pairs to drill, in the folder's team-cards.txt |
| `u` `?` `q` | Undoes, lists the keys, quits |

A move is previewed before you make it and reported afterward, apart from `r`, which is only
reported. A team that loses its time goes to "open".

    Leg 1 Brianna Campbell: Team A 52.82 est to open, Team B 53.88 est

In any field of a form but a name, typing or pasting replaces the old value if it's the first thing
that you do there. To mend the old value, begin with Backspace or a move such as Left or End. Passing
through a field changes nothing.

## How a time is predicted
A team's time is the sum of four legs and three exchanges, each in hundredths of a second.

| Part | What you time | The estimate if you haven't |
|-|-|-|
| Legs 2 and 4 | 100 m straight, flying start | None, since everyone needs this time |
| Leg 3 | 100 m bend, flying start | The straight + 0.25 |
| Leg 1 | 100 m bend, standing start | The bend + 0.90 |
| An exchange | The baton through the 30 m zone | 0.40, and 0.10 for each runner not using the hand they prefer |

The legs already cover the whole lap, so a timed exchange adds only what it loses: its time in the
zone, less 20 m at the giver's pace on the straight and 10 m at the receiver's, to the nearest
hundredth. A very good one gains time. The baton is in the right hand on legs 1 and 3, and in the
left on 2 and 4.

## Who can have a leg
An athlete can have one leg in a race, unless they sit it out. Each such race is one event, and those
and their other events can't go over their event limit, which is 2 unless you give another.

An athlete or a race may also have a sex, g or b, and a class from 1 to 4, where 1 is the oldest.

- A race with a sex takes only that sex. One with a class takes that class and the next younger, who
  are running up. A race's blank takes anyone, but an athlete's blank doesn't meet a race that asks.
- A child runs in only one class at a meet. While she has a leg in one, the reserves of any other
  list her as "barred". Races with no class don't count.
- The reserves leave out anyone of the wrong sex or class, and say how many are left out only for a
  blank. Those who would run up come last, and are marked "up", as their legs are.
- Only you run someone up. `f` and `F` keep her there, and fill the other legs from the race's own
  class. If that falls short, they say how many more could run up.
- A change of sex or class is refused if someone would be left with a leg that they can't have.

`N` copies a race, as for a heat and its final, and lets you change its name, sex and class. The copy
comes straight after the original, and from then on it's a race of its own. It's one more event for
each runner, so the whole copy is refused if one of them has no events left, isn't eligible for it or
would have legs in two classes. The form says who.

## The meet's file
You can edit board.json by hand while the meet is closed. A sex there is `"girl"` or `"boy"`. A blank
sex or class is left out, so an older meet opens with them all blank. A file that breaks any rule for
names, values or legs is refused and left alone for you to mend, even if an older version wrote it.

    {"name": "Alecia Grant", "straight": 12.31, "sex": "girl", "class": 2}
    {"name": "Class 2 Girls", "sex": "girl", "class": 2, "teams": [[null, null, null, null]]}

A save replaces board.json only if it's missing, or holds exactly the text that this window last read
or saved. If you edit it while the meet is open, or another meet takes its folder's name, the file is
left alone and the window shows NOT SAVED. It keeps trying, so put the file back or move it away, and
your board is saved. If you quit first, your board is printed, and you can copy it from there.

## Limits
- Time a pair again after either one's straight changes, since what they lose is worked out from it.
- Typing after a refusal goes in at the cursor, so if you type a limit of 1, have it refused and
  type 3, the field reads 13.
- On a slow connection, a key that arrives in pieces can be read as other keys. The left arrow is
  Esc, `[` and `D`, so it may close a form, turn to another race and ask whether to delete it.
- No two athletes can have the same name. Case, extra spaces, the kind of space and invisible
  characters are ignored, and so is whether an accented letter is typed as one character or two.
- Names that differ in any other way are two athletes, however alike they look, so a child who is
  entered as both "AleciaGrant" and "Alecia Grant" could be given two legs in one race.
- A name of nothing but spaces and invisible characters is refused, for a race too.
- Only the characters that Unicode calls default ignorable count as invisible, so a name of just a
  blank Braille cell (U+2800), or of an accent with no letter, is accepted and may show as nothing.
- board.json is checked just before it's replaced, so another program's save at that same instant can
  still be lost. Two windows of this program on one computer take turns.
- A window notices a changed file only when it has something to save, and never loads the other board.
- team-cards.txt isn't checked. `c` replaces it with this window's cards, even while NOT SAVED shows.

## What's proved
`stet prove` shows that these hold for a meet of any size. They're about what the program works out,
and they don't rule out a panic (an internal error).

- **The rules for legs.** On any board, nobody has two legs in one race, a leg that they sit out or
  aren't eligible for, legs in two classes, or more events than their limit. No two athletes share a
  name.
- **Predictions.** A team has a time just when it has four runners, and it's exactly the sum of its
  seven parts. Each part has the size given above, and is an estimate just when you haven't timed it.
  The team's time is an estimate just when one of its parts is.
- **Moves.** A move changes just the legs that it names, and is refused only for a reserve who can't
  run. Its preview and its report have the same teams and times.
- **Fills.** A fill changes only open legs, and runs nobody up. It makes the fastest team that it can
  from the reserves, or leaves the team alone if too few can run. `F` does that for each team in turn.
- **Edits.** Adding, editing or deleting an athlete keeps everyone else's times. Editing a race keeps
  its legs, and copying one changes nothing else on the board. Only a press of `y` deletes a race.
- **Cards.** Each team with a runner has its times whole on a card, with their labels. The pairs that
  are chosen to drill are just those that are untimed or lose more than 0.20.
- **Saving.** Nothing is saved over a board.json that couldn't be read at the start. A save writes only
  on the condition that the file is missing, or holds text that this window read or tried to save.

## What's only tested
`stet test --scripts` tries the rest, often with random meets, keys and window sizes.

- Keys and forms are only tested. That includes undo, that Enter makes the move that was previewed,
  that `D` asks first, and which names count as the same or as blank.
- So is all that finally shows on the screen, including the wording of each message, the order of the
  reserves, and that no narrow window, long name or dialog cuts a time or its label.
- So is the rest of a card: its title, its names and hands, and its printed drills and reserves.
- So is that each change is saved and reads back as it was, through signals, power cuts, a full disk
  and a second window, and that a window remembers the right text from one save to the next.
- The largest meet that's tested has 500 athletes and 120 teams, and is filled in a few seconds.

Each time, name, limit, sex and class is also checked while the program runs, as it's typed or read.
If a bug made the program look for a race, a team or an athlete that isn't there, it would panic, and
not give a wrong answer.
