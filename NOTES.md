# Notes

## Open questions about the spec
- **Does a worker go on while one of its transactions waits?** Here it doesn't. That costs some
  speed in a split phase, but a worker's transactions take effect in the order they were written.
- **What happens to the rest of a script after a kill?** Here a script names its job, and running
  it again resumes that job. So the same script never counts twice, even if that's what was meant.

## Rules that must always hold
1. A rejoined record is exactly what applying each committed operation once would have made it.
2. A commit that was reported is never lost, and none is applied twice, whenever the program is
   killed or the power fails, even during a rejoin.
3. Nobody reads a record while it's split. The transaction waits for the joined phase, and then runs.
4. A record is split for only one kind of operation at a time. Any other kind waits like a read.
5. A transaction is seen whole or not at all, and each worker's take effect in the script's order.
6. Every record that's split is reported, with the reason.
