# Notes

## Open questions
SPEC.md is a brief, so these were decided without the owner.

- **What does a feed look like?** Taken to be a CSV file with a header row, in local times.
- **Is a festival a show?** Each day that's listed is one show. A pass for several days never is.
- **Where does a listing without a time go, when it fits an early and a late show?** To neither.
- **Which feed is right when one says that a show is off and another still sells it?** The one that
  says that it's off, since feeds go stale far more often than they invent a cancellation.

## Rules that must always hold
1. A listing belongs to at most one show, and no listing goes missing from the account.
2. A parking pass or an upgrade never counts as a show, and never sets a show's price.
3. An early and a late performance stay separate, even when a listing without a time resembles both.
4. The order of the feeds never changes the totals.
5. A concert counts once, however many feeds list it and however they spell it.
6. A postponed show counts once, on its new date, and a canceled one doesn't count.
7. The shows by city, by genre and by week add up to the same total.
