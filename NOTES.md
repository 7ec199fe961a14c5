# Notes

## Open questions about the spec
None.

## Rules that must always hold
1. Different deliveries never share a tank: fuel goes only into an empty one, and never more than it holds.
2. No tank is given a grade that it doesn't take, or is filled without a cleaning that it needs, done in full while it's empty.
3. No fuel is burned before its test is due back.
4. Each leg burns all that it needs, and only the grade that it requires.
5. Usable fuel never falls below the reserve on any leg.
6. Starting fuel plus purchases minus consumption equals final fuel, to the ton.
7. The bill is right. Fuel is bought only where it's sold, at its price, with one fee for each delivery. Every cleaning that the plan needs is listed and billed once, and no other is.
8. I'm never told that a plan is the cheapest, or that there's no plan, unless that's so. No plan saves more than I'm told that one could, whether or not mine is rounded.
9. A voyage of one grade, no `takes` and up to 100 ports gets a plan at the default effort whenever the plain way, as README.md defines it, is safe. It's never a dearer one before rounding.
10. Rounding never makes a delivery smaller, always adds less than N tons to it, and changes no port, offer, filled tank or cleaning. What I'm told that it added is exactly the total, less the total without `--round`.
11. No test, reserve or part of a name is dropped from a line, unless it's in a comment as README.md defines it, and no port's name hides a whole `reserve`, `tank`, `sells` or `leg` line.
12. No `takes` under a commented-out tank goes to another tank.
13. Every grade that no leg burns is pointed out with the answer, whether or not there's a plan, and no other grade is.

## Other rules
- A call takes no time. Fuel is delivered at the start of the day of arrival, and its test is counted from then. It's usable from the start of the day when the test is back, in port or at sea, so fuel with a test of 0 days is usable at once.
- Fuel is worth nothing at the end of the voyage, so nothing is bought at the last port. To arrive with more, raise the last leg's reserve.
- A tank is empty only at 0 t. Fuel is never pumped between tanks or off the ship, and every test is taken to pass.
- A tank that's filled and burned dry within one day isn't empty on that day, so a cleaning can't include it.
- A cleaning is listed even if it takes 0 days or costs nothing. One of 0 days is ready on the day that it starts, which may be day 0.
- The usual order compares the tanks as they are at the start of the day, after any delivery. A leg's first day has no "yesterday's last tank", so it follows the usual order throughout.
- Of offers whose tests are as quick, the plain way takes the one that costs least.
- A tank's name and a grade are one word each, and a tank's name ignores case as a grade does.
- A grade that no leg burns keeps its row in the balance. A tank that holds 0 t of a grade still names it.
- White space, between words and around a comment's `#`, is spaces, tabs and form feeds. A no-break space is part of a word.
- With no safe plan, the leg that's named is the first that can't be finished, or a later one if the effort ran out before that was settled. A lack of empty tanks is only blamed on a leg that the ship can reach.
- If the fuel aboard runs short before any more could be bought and tested, that's the reason given, even if no tank takes the grade.
- A delivery is rounded all the way or not at all. Rounding that adds only free fuel still adds tons, so the report says "Rounding added 0.00".
