# Notes

## Open questions
- **Can growth be told from churn that's in the very same folder?** Decided: only by its size. If
  the nightly folders are directly in /srv, a build in /srv/eng that's too small to be news counts
  with them. It's then in the line for /srv, and competes with them for any places that are left.
  Asking about /srv doesn't name it either. The alternative is a setting that names rotating
  folders.
- **Can growth be told from a stray backup?** Decided: no. If the backups in /srv/backup shrank, and
  /srv/eng grew by about as much in changes of about a backup's size, it counts with them too.
  An explanation of / may then name neither, though one of /srv names both.
- **Should large backups that offset each other count as news?** Decided: yes, like a project that
  replaces another. Where nested rotations differ widely in size, they can fill the list and leave
  a small real change out. Naming the rotating folders in a setting would end that too.
- **Should a listing notice a missed move whose old path is in use again?** Decided: no. If
  /logs/now became /logs/jan and there's a new /logs/now/f, the listing sees f resized and
  /logs/jan/f written. /logs has the right growth, unless f has a twin that came or went elsewhere.
  The alternative is to take a resized file for a moved one too, which would mistake more copies for
  moves.
- **Should a move of something unknown be remembered?** Decided: no. If the creation of /a/f comes
  after the later move of /a to /b, f stays in /a until the next listing. The alternative is to skip
  the creation as stale, which would leave f out of every total until then.
- **Should a file count if a move took it beyond 4,096 bytes of path?** Decided: only until the next
  listing, which can't include it, and so deletes it. The alternative is to keep it, although no
  event or listing could correct its size.
- **May anything be forgotten?** Decided: no. History and the names of deleted files stay on disk,
  where they slow listings and lists of subfolders, and a record of each finished listing stays in
  memory. The alternative is a period after which they go.

## Rules that must always hold
1. A folder's size on any date is the exact sum of the files that were beneath it.
2. Moving a folder never counts as growth for a folder that held it both before and after.
3. An explanation never attributes the same byte to two listed folders, and loses none.
4. A department owner sees nothing outside their own branches, and changes nothing.
5. Old news never overwrites newer news, whether it's a late event or a slow listing.
6. Events that were acknowledged are never lost, and a retry doesn't count them twice.
7. If a folder's `growth` or `moved` isn't zero, its explanation names at least one folder.
8. Many changes that cancel out beneath one folder never hide the folders that really grew.
   README.md says what counts as many.

## Other rules
- A path names a place, in a key and in a question alike, so nobody gains access to a place by a
  move. After a rename, an administrator issues a new key, and the earlier history is under the old
  path.
- A late event counts on its own date, so past totals can change. If it's skipped as stale, the next
  listing puts the sizes right, as of the listing's date.
- A path is like /eng/builds, of up to 4,096 bytes, with no empty, `.` or `..` part. Paths are
  compared byte for byte, so an agent on a file system that ignores case has to use one spelling.
- A folder exists while there's a file beneath it. Otherwise it gets 404, except for the root's
  size. An explanation gets 404 if the folder is empty on both dates, and nothing happened in it
  between.
- The newer report wins. A file or a folder that's in its way is deleted, which is negative growth.
- An event is stale if a later one touched its path or anything beneath it, or if a folder above it
  was later moved, replaced, deleted or listed. Events with the same time count in the order that
  they come.
- A move from a path that holds nothing is skipped as missing, and leaves no trace.
- A time before 1970 or over five minutes ahead is refused. One bad event refuses its whole batch,
  and so do paths with over 50,000 parts in all.
- An idempotency key lasts a day. Without one, a repeated move can be applied twice.
- A listing's corrections count on its own date, so the first listing is all growth on that date.
- Within one listing, a file that has gone counts as moved if a new one has its name and size. The
  nearest are paired first, so a file only crosses a folder's edge if it has no such twin inside.
- Finished listings are reconciled one at a time, oldest first. Reads meanwhile see part of the
  work, and an event that comes meanwhile with exactly the listing's time may be corrected by it.
- Only its agent or an administrator may use a listing. One that isn't finished in a week is
  `expired`, and then forgotten.
- An explanation names a folder as it was called at the end of the period, and growth follows a file
  or a folder that's moved within the branch. One that was deleted or left is listed whole.
- If the folder that's asked about is itself moved, what came or went is put down to it, and its
  subfolders keep their own growth, under the names that they had when it left.
- Data that leaves a branch and comes back elsewhere made two moves, which cancel out in the total.
- Folders are ranked by the size of their growth plus the size of their moves, whatever the signs.
  In telling churn, bytes that were moved cancel out bytes that were written or deleted.
- Agents may report on any path, and can't read sizes.
