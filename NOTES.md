# Notes

## Open questions about the spec
None.

## Rules that must always hold
1. Different deliveries never share a tank: fuel goes only into an empty one, and never more than it holds.
2. No fuel is burned before its test is due back.
3. Each leg burns all that it needs, and only the grade that it requires.
4. Usable fuel never falls below the reserve on any leg.
5. Starting fuel plus purchases minus consumption equals final fuel, to the ton.
6. The bill is right: fuel is bought only where it's sold, at its price, with one fee for each delivery, and the total includes the cleanings.
7. I'm never told that a plan is the cheapest, or that there's no plan, unless that's so. No plan saves more than I'm told that one could. That goes for tanks with `takes` lines, cleanings and rounded plans too.
8. No test, reserve or part of a name is dropped from a line, unless it's in a comment as README.md defines it.
9. Every grade that no leg burns is pointed out with the answer, whether or not there's a plan, and no other grade is.
10. No tank is given a grade that it doesn't take, or is filled without a cleaning that it needs, done in full while it's empty.
11. Every cleaning that the plan needs is listed and billed once, and no other is.
12. Rounding never makes a delivery smaller, and always adds less than N tons to it. It changes no port, offer, filled tank or cleaning.
13. What I'm told that rounding added is exactly the total, less the total without `--round`.
14. Without `--round`, nothing is rounded and no answer mentions rounding.
15. No `takes` under a commented-out tank goes to another tank.
16. No port's name hides a whole `reserve`, `tank`, `sells` or `leg` line.
17. A voyage of one grade, no `takes` and up to 100 ports gets a plan at the default effort whenever the plain way is safe, and never a dearer one before rounding. The plain way fills every empty tank at every port, from the offer with the quickest test, and burns in the usual order.

## Other rules
- A better grade can't stand in for the one that a leg requires. A leg burns its own grade, and only that grade counts toward its reserve.
- The file gives one reserve for the voyage, and a leg may give its own.
- A test may come back at sea. The fuel is usable from the start of that day.
- Fuel is worth nothing at the end of the voyage, so the plan that spends least is best. To arrive with more, raise the last leg's reserve.
- A tank that's filled and burned dry within one day isn't empty on that day, so a cleaning can't include it.
- A cleaning is listed even if it takes 0 days or costs nothing. One of 0 days is ready on the day that it starts, which may be day 0.
- A call takes no time. Fuel is delivered at the start of the day of arrival, and its test is counted from then, so fuel with a test of 0 days is usable at once.
- A leg's consumption is spread evenly over its days, with the running total rounded up to a whole ton.
- A tank is empty only at 0 t. Fuel is never pumped between tanks or off the ship, and every test is taken to pass.
- One delivery may fill several tanks, for one fee. Nothing is bought at the last port.
- The usual order compares the tanks as they are at the start of the day, after any delivery. A leg's first day has no "yesterday's last tank", so it follows the usual order throughout.
- The plain way doesn't look ahead, so none of its tanks is needed sooner than another, and it burns the oldest tested fuel first. Of offers whose tests are as quick, it takes the one that costs least.
- A tank's name and a grade are one word each, and their case is ignored. A grade that no leg burns is never bought, and keeps its row in the balance. A tank that holds 0 t of a grade still names it.
- White space, between words and around a comment's `#`, is spaces, tabs and form feeds. A no-break space is part of a word.
- With no safe plan, the leg that's named is the first that can't be finished, or a later one if the effort ran out before that was settled. A lack of empty tanks is only blamed on a leg that the ship can reach. Otherwise the message says how early the trouble may start.
- If the fuel aboard runs short before any more could be bought and tested, that's the reason given, even if no tank takes the grade.
- Deliveries are rounded in the order of the purchases. So if either of two could be rounded, but not both, the earlier one is. A delivery is rounded all the way or not at all.
- Rounding that adds only free fuel still adds tons, so the report says "Rounding added 0.00".
