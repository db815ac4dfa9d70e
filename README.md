# Relay Legs

A sprint coach's board for placing runners in 4 x 100 m relay teams, in a full-screen terminal. The
four fastest children don't always make the fastest team, so it weighs bends, standing starts and
how well each pair passes the baton.

```
╭ Race 1 of 2: Class 2 Girls ──────────────────╮╭ Reserves, for the start ─────╮
│ Team A                                1 of 2 ││ Jodi-Ann Clarke       13.41  │
│ 1 start    Brianna Campbell     timed  13.52 ││ Kemesha Brown         13.88  │
│   baton    never practiced   estimate  +0.40 ││ Latoya Henry      est 14.23  │
│ 2 straight Alecia Grant         timed  12.31 ││ Monique Palmer        14.20  │
│   baton    never practiced   estimate  +0.50 ││ Shanice Gordon    est 14.45  │
│ 3 bend     Deandra Williams     timed  13.10 ││ Tiana McKenzie        14.25  │
│   baton    4.22 in the zone     timed  +0.44 ││                              │
│ 4 straight Chantelle Reid       timed  12.55 ││                              │
│ Predicted                    estimate  52.82 ││                              │
```

## Running it
    stet build
    mkdir -p meet && cp example/board.json meet/    # leave this out to start with nobody
    tmp/main

`tmp/main FOLDER` opens another meet. Every change is saved in the folder's board.json.

The example's Team A is its four fastest on the straight. Press `r` on each runner and then `f`, and
you get a team that's 1.11 seconds faster.

| Key | What it does |
|-|-|
| `1` `2` `3` | Shows the squad, the exchanges or the teams |
| `a` `Enter` `d` | In the squad: adds, edits or deletes an athlete |
| arrows | Move among the legs, and over to the reserves |
| `Enter` | Picks a runner up or puts them down, gives a reserve the underlined leg, or times a baton |
| `r` | Sends a runner to the reserves |
| `s` | Has a reserve sit this race out, or brings them back |
| `f` `F` | Fills the open legs of this team, or of each team in the race in turn |
| `t` `d` | Adds or deletes a team |
| `n` `e` `D` `[` `]` | Adds, renames or deletes a race, or turns to another |
| `c` | Saves every team's card, with its pairs to drill, in the folder's team-cards.txt |
| `u` `?` `q` | Undoes, lists the keys, quits |

Before you give a runner a leg, and again afterward, the line below the board shows what that does
to each complete team's time. A time that rests on an estimate is followed by "est".

    Leg 2 Alecia Grant: Team A 52.82 est to 53.76 est, Team B 53.77 est to 52.54 est

## How a time is predicted
It's four legs plus three exchanges, each in hundredths of a second.

| Part | What you time | The estimate if you haven't |
|-|-|-|
| Legs 2 and 4 | 100 m straight, flying start | None, since everyone needs this time |
| Leg 3 | 100 m bend, flying start | The straight + 0.25 |
| Leg 1 | 100 m bend, standing start | The bend + 0.90 |
| An exchange | The baton through the 30 m zone | 0.40, and 0.10 for each runner not using the hand they prefer |

The legs already cover the whole lap, so a timed exchange adds only what it loses: its time in the
zone, less 20 m at the giver's pace on the straight and 10 m at the receiver's, to the nearest
hundredth. A very good one gains time. The baton is in the right hand on legs 1 and 3, and in the
left on 2 and 4.

## What's proved
- A team has a predicted time just when all four legs have runners, and it's exactly the sum of its
  seven parts.
- An exchange's part is marked as an estimate just when that giver and receiver have no time.
- A team's time is marked as an estimate just when one of its own parts is.
- No board, whether filled, arranged by hand or read from a file, has anyone on two legs of one race
  or in more events than their limit.
- Filling a team never moves anyone who has a leg. It fills all of that team's open legs, or changes
  nothing.
- The board is never saved unless loading it succeeded.

## What's only tested
- That the screen and the cards print those parts, totals and labels. Tests add up the printed
  figures after random keys and at random window sizes.
- That the line below the board gives the right teams' times, each whole and with its own label.
  Tests read it after random moves and fills, at random widths, and around dialogs.
- The size of each part, which legs are estimates, and which pairs are to be drilled.
- That a filled team is the fastest possible and leaves out those who sit out. It's compared with
  trying every team. Each runner it suggests is also checked at run time, as the coach's are.
- The forms, moves and undo, and saving and loading, with signals, power cuts and a full disk.
- A meet of 500 athletes and 120 teams, which is filled in about three seconds.
