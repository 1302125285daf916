# Reviews

## 2027-01-09, of commit 8cdfc45
Times are noon UTC in 2026 unless they're given. A question is an administrator's `GET /growth` with
`from=2026-10-31&to=2026-11-30`. Each case was seen on the built server.

### Bugs, worst first

**1. A deletion is put down to a folder that never held the data, even one that never existed.**
An agent reports `rm -r` a file at a time, and the folder's name is then used again:

    31 Oct  create /eng/build/x/old, 5000
     2 Nov  delete /eng/build/x/old, then /eng/build/x, then /eng/build
     3 Nov  create /eng/build/new, 5200
     4 Nov  move /eng/build to /eng/release

- Right, for `path=/eng`: /eng/release +5200, and -5000 for /eng/build or /eng/build/x. That folder
  was deleted before the one that became /eng/release was made. NOTES.md says that a folder exists
  while there's a file beneath it, and that one that was deleted is listed whole. README.md says that
  what happens in a folder doesn't change where the growth of an earlier, deleted one at that path
  is put.
- Got: /eng/release +5200, and **/eng/release/x -5000**. There was never anything at that path, and
  asking about it gets 404.
- With the old file at /eng/build/old, the list is just **/eng/release +200**, though that folder
  went from nothing to 5200 new bytes. The answer is the same if a listing finds the deletion. If the
  only deletion that's reported is of /eng/build, it's right: /eng/release +5200, /eng/build -5000.
- A group of `/eng/release` is given +200 too. The totals for /eng are right.

**2. One accepted listing stops every later listing, for good.** Open a listing of / at 2 November,
add one file of size 5 whose path is `/`, then U+0001 4,092 times, then `/f` (4,095 bytes), and
finish it. Each call succeeds. Then send a listing of /hr at 3 November, with /hr/f of size 9.
- Right: both become `done`, since NOTES.md allows that path. At the least, the file is refused when
  it's added, and other listings go on.
- Got: both stay `reconciling` with no corrections, and /hr/f is never counted. They still did after
  two minutes, and for a minute after a restart. A newer listing of / sticks too, and no route
  cancels one. Only the log says why: "a key can't be longer than 8192 bytes".
- `POST /events` with that path gets 413 for the whole batch. With 4,091 it's accepted.
- No ordinary file system has a name so long, so this takes a faulty or hostile agent. But any
  agent's key can do it.

**3. A folder that's often renamed away and back can't be explained.** /srv/app/data (100) is created
on 31 October. In each of the 1,440 minutes of 2 November, 700 files are created under /home,
/srv/app/lock (1) is created and deleted, and /srv/app is moved to /srv/app.busy and back.
- Right, for `path=/srv/app`: `growth` and `moved` of 0, in about the 0.3 s that README.md gives for
  a million events. On the same data, `path=/` took 0.3 s and `path=/srv` 0.2 s.
- Got: 503, after 49 s.
- With a file deleted in place of the lock, 200 round trips among 50,000 events took 0.7 s, and 800
  among 200,000 took 13 s.

### For the owner to decide
These follow README.md or NOTES.md, or neither rules them out, but each could hurt a user.
- **A move that's reported late counts as growth, and that's never put right.** /o/a/f (7000) exists.
  /o/b/f is reported at 7001 on 3 November, and then comes the move of /o/a to /o/b on the 2nd, which
  is skipped as stale. /o grew by 7001 in November, and still has after a December listing. SPEC.md
  says that a move is never growth for it.
- **So does a missed move between folders that are listed separately.** /t/hr/v (7000) became
  /t/eng/v. With a listing of /t/eng on 30 November and of /t/hr on 1 December, /t grew by 7000.
- **A missed move whose old path is used again is writing and deleting.** NOTES.md's /logs case gave
  /logs/jan +7000 and /logs/now -6990.
- **A listing can invent a transfer.** It finds /w/hr/vm/disk.img gone, and an unrelated
  /w/eng/new/disk.img of the same size. /w/eng has no growth, and is told that the data came from
  /w/hr/vm. Nothing marks that as a guess.
- **Moved data doesn't follow a second move, as growth does.** /hr/v, with 7000 in /hr/v/t, is moved
  to /c/in. Then /c/in/t is moved to /c/talks, and /c/in is deleted. /c lists only /c/in, which exists
  on neither date.
- **What's deleted by way of a trash folder is put down to the trash.** /d/p (7000) is moved to
  /d/trash/p, and /d/trash is deleted. /d lists /d/trash -7000, and doesn't name /d/p.
- **An owner isn't told where data came from** if that's outside their branches, which is the
  ticket's own example. They get no `transfers`, and an `other_moved` of 7000. This is the open
  question in NOTES.md.
- **Without a group, backups can hide real growth.** Three of 100,000 and twelve of 1,000 are each
  replaced, and /u/eng grows by 20,000. `limit=5` lists /u/eng, but `limit=6` lists only backups. And
  a new project of 900, among thirty rotating backups of 1,000, is only shown as their folder's.
- **A retry without an `Idempotency-Key` can delete a folder.** One batch moves /r/now (7000) to
  /r/jan and creates /r/now/f (10), at one time. Sent twice, it leaves 10 bytes in /r/jan.
- **Some real files can't be counted.** A name that isn't UTF-8 gets 400 for its whole batch, which
  NOTES.md doesn't say. A file that a move took beyond 4,096 bytes of path is deleted by the next
  listing, which shows as negative growth.

### Also tried, with nothing wrong
- 2,900 random histories, half with events out of order, and each ending in a listing. 117,000 pairs
  of `GET /folder` and `GET /growth`, as an administrator or an owner, matched a separate model's
  sizes and subfolders, and its growth and transfers up to the listing. It didn't judge which folder
  a change is put down to.
- Six agents who sent each batch twice under one key, during a listing of 60,000 files, with the
  server killed four times. 24 listings that were finished at once. 40,000 files of one name and
  size that a listing found moved.
- A stranger, an owner, another agent and a revoked key, on routes and paths that aren't theirs.
- The longest names in odd characters, sizes of 2^63 - 1, the years 0 and 9999, and time zones.

A listing's expiry after a week, and an idempotency key's after a day, weren't tried.

## 2027-01-09, a second review, of commit dac0ba2
The code hasn't changed since the review above, so this one looks elsewhere. Times and questions are
as they are there, and each case was seen on the built server unless it says otherwise.

### Bugs, worst first

**4. A project that replaces another can be left out of the explanation, however large it is.**

    31 Oct  create /eng/old/m1/f to /eng/old/m4/f, 1 TB each
     2 Nov  rm -r: delete /eng/old/m1/f, then /eng/old/m1, and so on, and last /eng/old
     3 Nov  create /eng/new/m1/f to /eng/new/m4/f, 1 TB each
     5 Nov  create /home/u1/f to /home/u10/f, of 1 to 10 bytes

- Right, for `path=/`: the 4 TB that /eng/new gained and the 4 TB that /eng/old lost come first, as
  those folders or as their subfolders. README.md says that "one project that replaces another is
  listed as two folders", and that "a folder that was deleted whole is one change", as /eng/old was.
- Got: **just /home/u10 +10 down to /home/u1 +1**, with `other` at 0. Nothing shows that anything
  happened in /eng. The totals are right, and `path=/eng` does list the eight subfolders.
- The answer is the same if a listing finds the deletion. If the only deletion that's reported is of
  /eng/old, it's right: /eng/old -4 TB, and then /eng/new's four subfolders.
- With eleven files of 1 byte in /home/u1 to /home/u11 instead, the whole list is /home +11. So nine
  places stay empty, though README.md gives a churning folder's subfolders those that are left over.

**5. A missed move becomes growth if a folder is renamed during the scan that finds it.**

    31 Oct        create /o/a/v/f (7000), /o/a/k (1) and /o/b/j (2)
    unreported    /o/a/v is moved to /o/b/v
    20 Nov 13:00  move /o/a to /o/z, posted before the listing is finished, as README.md asks
    20 Nov 12:00  a listing of / has /o/b/v/f (7000), /o/a/k (1) and /o/b/j (2)

- Right, for `path=/o`: no growth, and a size of 7003, since /o held that folder throughout. That's
  SPEC.md's rule. README.md says that moves which only a listing shows are nothing to a folder that
  holds them, with one exception, which is a path that's used again. None is here.
- Got: **`growth` 7000**, put down to /o/b/v. The size of /o was right until the listing, which made
  it **14003**. A listing on 20 December mends the size from then on, as growth of -7000 in December,
  and November stays wrong.
- If it's /o/b that's renamed to /o/z, the listing deletes the file instead. /o has a size of 3 and
  `growth` of -7000, and then +7000 in December.
- If the rename is posted after the listing is `done`, the first case is right.

### For the owner to decide
- **A period in which over about four million folders changed can't be explained.** A first listing
  of 4.2 million folders, with a file in each, is accepted and `done`. Then `path=/` gets 507 for
  November, and for that one day, and neither `limit=1` nor a group helps. A smaller branch works,
  and so did 4 million folders, in 11 s. README.md gives a memory limit only for far folders.
- **A missed move is growth for good if the file is written before the next listing.** /o/a/f (7000)
  became /o/b/f, and a resize of that to 7001 is reported on 3 November. /o grew by 7001 in November,
  and still has after a December listing.
- **One empty listing rewrites two months, and can't be undone.** An agent whose share isn't mounted
  lists /eng with no files on 30 November, and rightly on 1 December. All of /eng is then negative
  growth in November, and new growth in December.
- **A group can show growth for backups that didn't grow.** With `/b/*/nightly-*`, thirty backups of
  1000 are written in /b/nov, and /b/oct's thirty are deleted whole. The group has +30000, and /b/oct
  -30000. With `/r/daily.*`, three that are rotated by renaming the oldest to /r/_delete.N before
  it's deleted give the group +3000, and take three places in `folders`.
- **A pattern for files is accepted, and never matches.** `/h/*/*.iso` gets 200, but /h/ann/x.iso
  stays with /h/ann.
- **A path's new owner sees its last owner's past.** /dept/7 is moved to /dept/hr, and its name is
  used again. A key for /dept/7 that's issued afterwards is shown /dept/7/layoffs on 31 October.
- **Reporting that nothing is beneath a file deletes the file.** A `delete` of /hr/f/x removes the
  file /hr/f. An empty listing of /eng/f removes that file, and its `corrections` are all 0.

### Also tried, with nothing wrong
- Which folder each change is put down to, in 4,000 random histories, against a separate model that
  follows each file and folder. They had moves inside the branch and across its edge, and no
  deletion of an emptied folder, which is bug 1.
- The first release's data, opened by this one after a kill at six points in or after a listing.
- A second server on the same data, data behind a link, and each of the store's seven files cut in
  half. It either refused to start or gave the right totals.
- Six explanations of 2.5 million folders at once, in 4 GB. Four got 507, and events went on.
- A listing that found 480,000 files of one name and size moved. It took 4 minutes, in proportion to
  their number, which is several times as long as it takes to create them.
- Paging through names with control characters, `+`, `%` and accents. Odd spellings of sizes and
  times. An idempotency key that's reused with another body, or on `POST /keys`.
- In simulation: an idempotency key holds for a day, through a crash, and then lapses. A listing of
  5,000 long paths expires while the server is down, and one finished in its last minute is `done`.
