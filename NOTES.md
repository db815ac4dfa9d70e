# Notes

## Open questions
SPEC.md is a brief, so these were decided here. The owner may want them otherwise.

- **Which relay?** Only the 4 x 100 m, since that's where bends, starts and hands matter.
- **What does the coach time?** Three runs of 100 m (a flying straight, a flying bend, and a bend
  from a standing start), and the baton's time through the 30 m exchange zone.
- **How big is an estimate?** The sizes in README.md are judgment, and not fitted to any data.
- **Is "never practiced" the same as "untimed"?** Yes. An exchange counts as practiced once it has a
  time. Ann to Bev is not Bev to Ann, but one time serves for a pair in all three zones.
- **What counts toward an event limit?** Each relay race in which the athlete has a leg, plus the
  other events that the coach enters for them. Being a reserve doesn't count.
- **May the coach break a limit by hand?** No. The rules for suggested teams hold for every team.
- **Who may run in which race?** The brief has no age classes or sexes. Everyone is a reserve for
  every race, until the coach has them sit that race out.

## Rules that must always hold
1. A predicted time is exactly the sum of the parts shown with it, in hundredths of a second.
2. An exchange that I haven't timed is always labeled as an estimate, on the screen and on a card.
3. Nobody runs twice in one race, whether for one team or for two.
4. Nobody is entered in more events than their limit.
5. Filling a team never moves a runner I placed, and gives the fastest team that can be made.
6. What I entered is there when I come back, and a file that can't be read is never overwritten.
