# Notes

## Rules that must always hold
1. A folder's size on any date is the exact sum of the files that were beneath it.
2. Moving a folder never counts as growth for a folder that held it both before and after. Nor does
   a listing turn a move that it finds into growth, or a wrong size, because a folder was renamed
   during its scan.
3. An explanation never counts a byte twice, and loses none. Its `folders`, `groups` and `other` add
   up exactly to the whole, its `transfers` and `other_moved` to its `moved`, and a group's
   `members` and `other` to its line.
4. An explanation names at least one folder, unless the `growth` and `moved` that its groups leave
   are both zero.
5. Many changes that cancel out beneath one folder never hide the folders that really grew.
6. The changes that groups take never affect which other folders are listed, or their numbers,
   except in breaking ties.
7. A deleted folder's loss is never put down to a later folder's new name.
8. A department owner sees nothing outside their own branches, not even the name of a group that
   changed only there or of a folder that data came from or went to, and changes nothing.
9. Only administrators set groups, or see their patterns. There are at most 50.
10. Old news never overwrites newer news, whether it's a late event or a slow listing.
11. Events that were acknowledged are never lost, and a retry doesn't count them twice.
12. Every listing whose finish was accepted becomes `done`, whatever another listing holds.

README.md says what counts as many in 5. It also gives the limits of 2 and 7, where the reports
can't settle what happened.

## Other rules

### Paths and access
- A path is like /eng/builds, of up to 4,096 bytes, with no empty, `.` or `..` part. Paths are
  compared byte for byte, so an agent on a file system that ignores case has to use one spelling.
- A path names a place, in a key and in a question alike, so nobody gains access to a place by a
  move. After a rename, an administrator issues a new key, and the earlier history is under the old
  path.
- Agents may report on any path, and can't read sizes.

### Events
- The newer report wins. A file or a folder that's in its way is deleted, which is negative growth.
- An event is stale if a later one touched its path or anything beneath it, or if a folder above it
  was later moved, replaced, deleted or listed. The next listing puts the sizes right, as of its own
  date. Events with the same time count in the order that they come.
- A late event that isn't stale counts on its own date, so past totals can change.
- A move from a path that holds nothing is skipped as missing, and leaves no trace. So if the
  creation of /a/f comes after the later move of /a to /b, f stays in /a until the next listing.
- A time before 1970 or over five minutes ahead is refused. One bad event refuses its whole batch,
  and so do paths with over 50,000 parts in all.
- An idempotency key lasts a day. Without one, a repeated move can be applied twice.

### Listings
- Within one listing, a file that has gone counts as moved if a new one has its name and size. The
  nearest are paired first, so a file only crosses a folder's edge if it has no such twin inside. Of
  gone files that are as near, one whose folder was renamed during the scan comes last.
- A listing doesn't notice a missed move whose old path is in use again. If /logs/now became
  /logs/jan and there's a new /logs/now/f, it sees f resized and /logs/jan/f written. /logs has the
  right growth, unless f has a twin that came or went elsewhere.
- A file that a move took beyond 4,096 bytes of path counts until the next listing, which can't
  include it, and so deletes it.
- Finished listings are reconciled one at a time, oldest first. Reads meanwhile see part of the
  work, and an event that comes meanwhile with exactly the listing's time may be corrected by it.
- A listing that isn't finished in a week is `expired`, and then forgotten.

### Sizes and explanations
- A folder exists while there's a file beneath it. Otherwise it gets 404, except for the root's
  size. An explanation gets 404 if the folder is empty on both dates, and nothing happened in it
  between.
- An explanation names a folder as it was called at the end of the period, and growth follows a file
  or a folder that's moved within the branch. One that left, or was deleted with files in it, is
  listed whole.
- A deleted folder's loss follows the folder above it, if that lives on and is renamed. If /eng/ci/x
  is deleted and /eng/ci becomes /eng/builds, the loss is listed as /eng/builds/x, even if there's a
  new x. So renaming a folder of rotating backups doesn't part the deleted ones from the new ones.
- If the folder that's asked about is itself moved, what came or went is put down to it, and its
  subfolders keep their own growth, under the names that they had when it left.
- Data that leaves a branch and comes back elsewhere made two moves, which cancel out in the total.
- Folders are ranked by the size of their growth plus the size of their moves, whatever the signs.
  In telling churn, bytes that were moved cancel out bytes that were written or deleted.
- In a pattern, only `*` is special. It matches a leading dot too, and `**` is the same as `*`. A
  group's patterns are kept as they were given, even if one is repeated.

### What's kept
- History and the names of deleted files stay on disk for good, and a record of each finished
  listing stays in memory.
