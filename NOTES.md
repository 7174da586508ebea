# Notes

## Open questions
- **Does a failed catch-up count as a second miss?** Here it does. A miss is any day on which a
  pickup was promised, by the calendar or by a plan, and didn't happen.
- **Does a street missed twice take the place of another route's regular pickup?** Here it doesn't,
  even if that pickup was missed once itself. Catch-up work only "fits" in what a truck has left
  after the streets whose regular day it is.
- **When can a street wait for its regular day?** Here, when it was missed just once and that day
  comes right after the one being planned. The supervisor can change how soon it has to come.
- **Does a street stay blocked?** Here each evening's report lists all the blocked streets afresh,
  so that a forgotten line can't keep the trucks away for good.

## Rules that must always hold
1. A missed street stays owed until that kind of waste is really collected there.
2. No truck is planned to carry more than its capacity.
3. No street is given to the wrong kind of truck, to one that isn't nearby, or to any while it's
   blocked.
4. Among reachable streets that fit, those missed twice go before those missed once.
5. Residents are told to put their bins out for a catch-up only if a crew has been told to come.
6. An evening is recorded whole or not at all, and entering it twice doesn't count it twice.
