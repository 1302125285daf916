# Which Folders Grew

This HTTP service tells the administrators of a file server where last month's terabytes came from.
It keeps every folder's size on every date, and explains the difference between two dates with a
short list of the folders that are most responsible. It tells real growth from data that was only
moved or renamed.

The service never reads the file server itself. It has three kinds of caller:
- An **agent** is a program of yours that watches the file server. It posts an *event* whenever a
  file is created, resized, deleted or moved. Now and then it sends a *listing* of every file in a
  folder, which catches the events that it missed.
- A **department owner** asks about their own *branches*, which are folders such as /eng and all
  that's beneath them.
- An **administrator** can do all of that for any folder, and issues the others' keys.

## A first run
You need Stet and curl. From this folder, build the server, make an administrator's token, and start
the server. The function `api` calls it with that token.

    stet build
    export ADMIN=$(od -An -N24 -tx1 /dev/urandom | tr -d ' \n')
    ADMIN_TOKENS=root:$ADMIN tmp/main &
    until curl -s 127.0.0.1:8080/healthz; do sleep 1; done
    api() { curl -s -H "Authorization: Bearer $ADMIN" "127.0.0.1:8080$@"; echo; }

Begin with a listing of what's on the file server. Open it, add its files, finish it, and wait until
it's done:

    ID=$(api /listings --json '{"path": "/", "at": "2026-11-30T02:00:00Z"}' | cut -d '"' -f 4)
    api /listings/$ID/files --json '{"files": [
      {"path": "/hr/video/a.mp4", "size": 7000},
      {"path": "/eng/docs/plan.txt", "size": 50}]}'
    api /listings/$ID/finish --json '{"file_count": 2}'
    until api /listings/$ID | grep '"status":"done"'; do sleep 1; done

Then post what happened in December, and ask why /eng grew:

    api /events --json '{"events": [
      {"type": "create", "at": "2026-12-02T09:00:00Z", "path": "/eng/ci/out.tar", "size": 100},
      {"type": "resize", "at": "2026-12-09T09:00:00Z", "path": "/eng/ci/out.tar", "size": 900},
      {"type": "move", "at": "2026-12-10T09:00:00Z", "from": "/eng/ci", "to": "/eng/builds"},
      {"type": "move", "at": "2026-12-11T09:00:00Z", "from": "/hr/video", "to": "/eng/talks"}]}'

    api '/growth?path=/eng&from=2026-11-30&to=2026-12-31'

The reply says that /eng is 7,900 bytes larger, but only 900 of them are growth. The rest came from
/hr/video.

```json
{"bytes_before":50,"bytes_after":7950,"growth":900,"moved":7000,
 "folders":[{"path":"/eng/talks","growth":0,"moved":7000,"excluding":[]},
            {"path":"/eng/builds","growth":900,"moved":0,"excluding":[]}],
 "groups":[],"other":{"growth":0,"moved":0},
 "transfers":[{"path":"/hr/video","moved":7000}],"other_moved":0}
```

Last, give your agent and each department owner a key. Each reply has a `token` for them to use.

    api /keys --json '{"name": "scanner", "role": "agent"}'
    api /keys --json '{"name": "Ann", "role": "owner", "branches": ["/eng"]}'

## Settings and updates
`ADMIN_TOKENS` lists the administrators as `name:token,name:token`. The server listens on `HOST` and
`PORT` (127.0.0.1:8080), and keeps its data in the folder `DATA` (data/). So stop it and delete
data/ when you've finished with the example. To serve other machines, put it behind a TLS proxy, and
set `HOSTS` to the names that it's called by.

Back the data up before an update. The first start may convert it, which takes about ten seconds for
a million folders, and then an earlier release can't open it.

## The API
Every route but `GET /healthz` takes a bearer token, and administrators may use them all. A date
means the end of that day in UTC. An error is `{"error": CODE, "message": TEXT}`. NOTES.md has the
smaller rules, such as how a path is spelled and when an event is stale.

### For agents
| Route | What it does |
|-|-|
| `POST /events` | It takes up to 1,000 `events`, in the order that they happened. A `create` or a `resize` gives a file's whole `size`. A `delete` (`path`) or a `move` (`from`, `to`) is of a file or a whole folder. The reply lists any that were `skipped`, as `stale` or `missing`. |
| `POST /listings` | It opens a listing of everything beneath `path`, for a scan that began at `at`. Only that agent or an administrator may use the listing. |
| `POST /listings/ID/files` | It adds up to 1,000 `files`, each with a whole `path` and a `size`, in any order. |
| `POST /listings/ID/finish` | It takes the `file_count`, and starts to make the tree match. Unlisted files are deleted. |
| `GET /listings/ID` | It gives the listing's `status` (`open`, `reconciling` or `done`), and its `corrections` so far. |

An agent should send an `Idempotency-Key` header with each batch, and reuse it on a retry. It should
post the events that it has before it finishes a listing, except for its very first listing, which
should be `done` before any events follow. A listing's corrections count on its own date, so the
first listing is all growth on that date.

### For department owners
| Route | What it does |
|-|-|
| `GET /branches` | It lists the paths that you may explore. Any other gets 403. |
| `GET /folder?path=&date=` | It gives a folder's `bytes`, `files` and `subfolders` on a date, or today. Subfolders come by name, `limit` at a time (100, up to 1,000). If there's a `next`, pass it as `after`. |
| `GET /growth?path=&from=&to=` | It explains why a folder's size changed, in at most `limit` folders (10, up to 100), with its `groups` and `transfers`. |
| `GET /groups/NAME/growth?path=&from=&to=` | It gives that group's `growth` and `moved`, up to `limit` of its `members` (10, up to 100), and the `other` members' sum. It's 404 if there's no member to list, or no such group. |

`growth` is what was written beneath `path` less what was deleted, and `moved` is what came in less
what left. A move inside `path` is neither. The deepest folders with the largest changes are listed,
and a parent is named for a change that's spread over many children. A folder's numbers leave out
the listed folders in its `excluding` and whatever groups took, so `folders`, `groups` and `other`
add up exactly to the whole. `folders` is never empty unless the `growth` and `moved` that the
groups leave are both 0. If no folder stands out, it has the one that changed most in the same
direction as those, without looking inside churn.

### For administrators
| Route | What it does |
|-|-|
| `POST /keys` | It takes a `name` and a `role`, which is `agent`, or `owner` with `branches`. Only this reply has the `token`. |
| `GET /keys`, `DELETE /keys/ID` | These list the keys, and revoke one. |
| `PUT /groups/NAME` | It creates or replaces a group of 1 to 10 `patterns`, for every period. A name is 1 to 64 of a-z, 0-9 and `-`, and there can be 50 groups. |
| `GET /groups`, `DELETE /groups/NAME` | These list the groups by name, and delete one. |

A *group* is a named set of folders, such as the nightly backups, that an explanation gives as one
line.

## Limits to know of
- **An empty listing deletes its whole branch,** and the next listing brings the files back as
  growth. So an agent shouldn't finish a listing of a share that wasn't mounted.
- **A move that's missed or reported late is growth for good,** if a file's write at its new path is
  reported first. The next listing corrects the sizes from its own date on, but that growth stays.
- **A deletion beneath a file, or an empty listing of a file's path, deletes that file.**
- **A name that isn't UTF-8 gets 400 for its whole batch.**
- **Patterns match only folders.** A group doesn't get the loss of a member that was renamed out of
  it and then deleted.
- **A period in which over about four million folders changed gets 507.** You can still ask about a
  smaller branch or a shorter period.

## The finer points

### Transfers
Transfers say where moved data came from, and where it went. A *crossing* is a move with just one of
its ends beneath `path`, including one that a listing found. Its *far folder* is the other end, or
for a file the folder directly above that, and goes by its name at the time of the move.
- `transfers` lists up to `limit` far folders. Each one's `moved` is what came from there less what
  went there, at the sizes when they were moved, and it's left out if that's 0.
- They're ranked by the size of that number, whatever its sign, with ties by path. One that's inside
  another is kept apart. They take no places from `folders`, and neither groups nor churn apply.
- **An owner is only told of far folders in their own branches,** and the others take no places. In
  the first example, the owner of /eng would get no `transfers`, and an `other_moved` of 7000.
- `other_moved` is the rest of `moved`. It includes whatever came or went because `path` itself, or
  a folder above it, was moved.

### Churn
Churn, such as rotating backups, doesn't crowd the list. A *change* is what one folder gained or
lost, apart from its subfolders, and a folder that was deleted whole is one change. The rule is:

> Where there are **eight or more** changes in a folder and beneath it, any that's over **twice the
> eighth largest** is news, and is ranked as usual. The rest are churn if they cancel out to **a
> fifth** of their total size, or less. Churn is ranked as one change, of that folder.

So thirty backups replaced by thirty others are just what /backup gained overall, while one project
that replaces another is listed as two folders. Real growth in /backup that's too small to be news
counts with the churn.
- Folders are judged from the deepest up, so the churn in /srv/backup doesn't make /srv churn. But
  if /srv has under eight other changes, and each is at least half the size of that eighth largest,
  they're judged by it too. That's how a few weekly backups join the nightly ones.
- The changes beside a churning subfolder keep their names if they mostly go one way, so that over
  half of their size is left, and only that subfolder's churn or news made /srv seem to cancel out.
  The exception is changes of about a backup's size that make up what the backups gained or lost.
- It may be the news that cancels the rest out, as when last month's backups are deleted in one go.
  If a subfolder, such as a new project, holds over a quarter of such churn, then that subfolder
  churns instead.
- The subfolders of a churning folder get only the places that are left over. To see more of them,
  ask about that folder, since churn in `path` itself is ranked change by change.

### Groups
Groups are the remedy where the churn rule falls short. That rule goes by size alone, so it can miss
real growth that's beside the backups or makes up for what they lost, and backups of widely
different sizes can fill the list. Nor can it say that 300 people's caches are what grew in /home.
So name those folders:

    api /groups/backups -X PUT --json '{"patterns": ["/srv/nightly-*"]}'
    api /groups/caches -X PUT --json '{"patterns": ["/home/*/.cache"]}'

If a server's nightly folders are directly in /srv, its explanation then has lines like these:

```json
 "folders":[{"path":"/srv/eng/builds","growth":800,"moved":0,"excluding":[]}],
 "groups":[{"name":"backups","growth":30,"moved":0}],
```

- A pattern is spelled like a path other than /, and each `*` stands for any characters within one
  name, or none.
- A *member* is a folder beneath `path` whose whole path, at the end of the period, matches a
  pattern. `path` itself never is, so asking about a member looks inside it. One that matches
  several groups is in the first by name.
- A change belongs to the nearest member at or above its folder. A folder that came, left or was
  deleted whole is one change, so deleting /home/ann isn't put down to the cache that was in it. But
  if it's emptied a file at a time, the groups take their share before the rest becomes one change.
- Each group whose `growth` or `moved` isn't 0 has a line, which takes none of the `limit` places.
  One whose members cancel out exactly has no line, but you can still look inside it. `folders` are
  chosen from the rest, as if that were the whole.
- Groups and members are ranked as folders are, with ties by name or by path. The churn rule doesn't
  apply to them.

### Deleted folders
A deleted folder's losses stay under its own name, and a later folder at that path doesn't take them
along when it's renamed. It's deleted once that's reported, or a listing has no file beneath it. If
it was emptied first, as by `rm -r`, it's still one change, of the deepest folder that holds all
that it lost. The limits are:
- **A third of its loss has to come on one date,** as it does if the removal spans three dates or
  fewer. Otherwise it's taken for backups that went night by night, and each subfolder is a change
  of its own. They are too if it's the folder that's asked about.
- **Being emptied isn't being deleted.** If a folder is filled again before its deletion is reported
  or a listing finds it gone, or that report is skipped as stale, it's still the same folder. And a
  listing can't tell an empty folder from one that has gone, so it counts both as deleted.
- A listing doesn't find a folder gone if it was renamed after the scan began, or if it was already
  empty and has been written in since.
- Releases that didn't have this rule kept no record of deleting an empty folder, so it doesn't
  apply to the deletions that they were told of.

### Renames during a scan
Folders may be renamed during a scan. If a listing finds a missed move, and a folder above either
end has been renamed since its `at`, it leaves both ends to the next listing, and counts them as
`stale`. Until then the data stays at its old end. A copy is still growth, under whichever name the
scan saw the original. The limits are:
- A scan can miss a folder that's renamed as it runs. Then a copy of one of its files looks like a
  move, and isn't counted until the next listing.
- A rename that's posted after the listing is finished may come too late. If the scan saw the new
  name, the rename replaces what the listing has put there, until the next one.

### Speed
These times are for four cores and a million files.
- A first listing took about a minute, a million events 18 s, and explaining them 0.3 s. Renaming
  the whole tree took 1 ms.
- An explanation's time grows with the number of events in its period, on the whole server, however
  often the folder was renamed. The store may end a read that has run for a minute, which then gets
  503.
- A folder's list of subfolders reads past all that it ever had. A million that were deleted take
  0.4 s, and up to 7 s on a date before they came.
- Groups add little, unless many patterns lead into one very large folder. On a million subfolders
  that all changed, an explanation took 1 s with one group or none, 3 s with 490 more patterns to
  try on each, and 39 s when those had ten stars apiece.
- Transfers add little too, unless there are very many far folders. A million files that each came
  from a different one took 0.6 s to explain, against 0.3 s if they all went to the same one. A
  question's 2 GB of memory holds 400,000 far folders of the longest paths, but with 600,000 it gets
  507.
- An owner's branches are each tried on each crossing, which on a million adds 0.1 s for every
  hundred branches.

## How sure it is
NOTES.md lists the rules that must always hold. `stet prove --thorough` runs the proofs, and
`stet test --thorough --scripts` runs the tests.

### What's proved
Each proof covers one part of the work, so **exact sizes and whole replies aren't proved.** Telling
whose token a request has is only tested. Recording each event with the right sizes, reading a size
back, finding a period's changes, putting each down to the right folder, and writing the reply are
only tested or checked as the server runs.

*Events*
- An event, or a listing's correction, changes the history that replies come from only on its own
  date. The one exception is the name of a folder that it has just made.
- An event that's skipped changes nothing. Which ones are skipped is only tested.
- A move records nothing but that move, and the deletion of what was at or above its target.
- A recorded move adds no growth to a folder above either end, and nothing at all to one above both.
  What it means for the moved folder itself, or for one inside that, is only tested. A move that's
  skipped, or that a listing doesn't recognize, isn't recorded as one, and can show as growth.
- A recorded write or deletion beneath a folder counts in full as its growth. A move into it or out
  of it counts in full as moved.

*Explanations*
- `folders`, `groups` and `other` add up to `growth` and `moved`.
- No byte is counted twice. A change goes to the nearest group member at or above its folder. If
  there's none, it goes to the nearest listed folder, or else to `other`. Which folders are listed,
  and which are members of which group, is only tested.
- Making one change of a deleted folder's changes loses no byte and adds none. Which changes those
  are, and where they go, is only tested.
- At least one folder is named, unless the `growth` and `moved` that the groups leave are both 0.
  That there is an explanation, and not a 404, is only tested.
- A group's `members` and `other` add up to the `growth` and `moved` in the same reply. That those
  match its line in `GET /growth`, and which members are listed, is only tested.
- `transfers` and `other_moved` add up to `moved`. A move is a crossing just if it has one end
  beneath `path`, and it counts as much for its far folder as it does for `moved`.
- `transfers` has the largest far folders, in order of size, with none twice and none that's 0.
  Adding up each far folder's crossings, and the order of ties, are only tested.
- `folders`, `members` and `transfers` keep to `limit`.

*Paths and access*
- A path passes the spelling check just if it's spelled as NOTES.md says and has no NUL byte, and it
  prints as it was written. That the store can then hold it is only tested. One path is beneath
  another just if it starts with the same whole names.
- The check on a question's `path` lets in an owner just if it's in one of their key's branches, and
  otherwise only administrators. The check on a listing lets in only its agent or an administrator.
  That each route makes its check, and then looks only there, is only tested.
- An owner's `transfers` names no folder outside their key's branches.
- Apart from `transfers`, a recorded change shows a branch no path outside it, and a move into it or
  out of it looks the same wherever its other end is. That nothing else leaks, as when the branch
  itself or a folder above it is moved, is only tested.

### What's checked as it runs
- No change is saved unless each folder's total, and its history, moved by as much as its contents.
- The journal of changes may only be added to. The root's gain on each date has to be the journal's,
  and no folder may gain bytes on a date for which the journal gained nothing.
- Each name that changed has to lead to the same folder in the history as in the tree, and its
  history from before it was last replaced has to be untouched.
- No change by an owner is saved, and none to the keys or the groups except by an administrator.
  Nor is one that leaves over 50 groups.
- Each explanation's `growth` and `moved` have to add up to the difference in size, even if the
  folder itself was moved. But when it leaves inside a larger folder, what left is worked out from
  that date's changes, so this can't check those.

### What's only tested
- Sizes on every date, growth, and which events are skipped are compared with a plain model, on
  random and late events, both directly and through the server.
- Listings are compared with that model, with older and newer events before, during and after them.
- Folder moves that only a listing shows are nothing to a folder that holds them, whatever files of
  the same names and sizes come and go outside it. NOTES.md has the exception, which is a path
  that's used again.
- Only real copies are growth, whatever is renamed during a scan. That's tried on random missed
  moves.
- A listing goes in small steps, however deep moves have buried its files. Listings and events count
  the longest names, in any characters.
- An owner's answers are the same as if nothing had happened outside their branch, with moves into
  and out of it, and moves and deletions above it. That includes groups, their members and
  transfers. How long a reply takes isn't compared.
- Transfers are compared with a plain model, on random events, for administrators and for owners of
  up to three branches. Groups don't change them.
- Groups' lines and members are compared with a plain model, on random events and patterns. Every
  short wildcard is tried on every short name.
- `folders` and `other` are as if the changes that groups take had never happened. That's tried on
  random folders that come, go and churn.
- What happens in a folder doesn't change where the growth or the losses of an earlier one at that
  path are put, whether that was moved away, deleted whole or in pieces, or found gone.
- A project and the one that replaces it are both listed, however it was deleted. Backups that go
  night by night are still churn, and stay in their group.
- Churn doesn't hide the folders that grew. That's tried on one rotating folder of random depth and
  shape, and on up to three flat ones whose backups differ in size, drift and are renamed.
- Crashes, disk faults, retries and callers who act at once are tried in simulation.
- test/scale.stet runs the built server on a large tree, the largest requests and folders that are
  often renamed.
- A folder with a long history is tried by a script that takes a few minutes, so it's run by hand.
  After `stet build`, run:

      DATA=$(mktemp -d) PORT=8081 URL=http://127.0.0.1:8081 PROGRAM=$PWD/tmp/main \
        stet run slow/long_history.stet

## Where the code is
Each .stet file in src/ begins by saying what it's for, and the .tests files hold the tests.
- A request comes in through routes/, and access.stet says who may make it.
- An event changes the tree in tree.stet, which records it in history.stet. The files in history/
  check that record, and read it back.
- A listing is kept by listings.stet and scans.stet, and the files in scans/ make the tree match it.
- An explanation starts in explanation.stet. tally.stet puts each change down to a folder, and
  shortlist.stet chooses the folders to list.
- The tests in scenes/ run the whole server, with a file for each subject. model.tests has the plain
  model that many tests compare with.
