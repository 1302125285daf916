# Notes

## Open questions
- **Is data that moves into a branch growth for that branch?** Decided: no. It's reported as
  `moved`, beside `growth`, and the two add up to the change in size.
- **Does a department's branch follow its folder when that's renamed?** Decided: no. A path names a
  place, in a key and in a question alike, so nobody gains access to a place by a move. After a
  rename, an administrator issues a new key, and the earlier history is under the old path.
- **What if an event arrives late?** Decided: it counts on its own date, so past totals can change.
  But it's skipped, and the agent is told, if something newer is known of its path. The next
  listing then puts the sizes right, as of the listing's date.
- **Whose midnight ends a date?** Decided: UTC's.

## Rules that must always hold
1. A folder's size on any date is the exact sum of the files that were beneath it.
2. Moving a folder never counts as growth for a folder that held it both before and after.
3. An explanation never attributes the same byte to two listed folders, and loses none.
4. A department owner sees nothing outside their own branches, and changes nothing.
5. Old news never overwrites newer news, whether it's a late event or a slow listing.
6. Events that were acknowledged are never lost, and a retry doesn't count them twice.
