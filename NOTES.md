# Notes

## Open questions about the spec
- **What does a connection log look like?** The spec doesn't say. It's taken to be CSV with a time,
  a show and a token. A row has no duration, so it counts only in the hour of its time.
- **Can a sealed hour gain listeners?** Here it can, since a log may be rotated in the middle of an
  hour or arrive late. A sketch's file never changes, but a merged one can take its place.
- **Whose days and weeks?** They're in UTC, and weeks start on Monday.
- **How few hashes are too few?** Fewer than 100, where the uncertainty passes about 20%.

## Rules that must always hold
1. A merged sketch is identical to one built directly from the same connections. So importing a log
   twice changes nothing, and neither does the order of the logs or how they were split.
2. A count is called exact only if no hash behind it was discarded, and then it's the true count.
   Any other is called an estimate, and comes with its uncertainty.
3. An overlap that's estimated from too few hashes is flagged as unreliable.
4. A query counts every recorded hour of its period and no other, from the fewest files.
5. An import happens completely or not at all, whatever fails and whoever else is running.
6. A damaged file is reported, and never counted.
7. No connection token is ever written to the store.
