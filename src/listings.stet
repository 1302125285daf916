// The life of a full listing. An agent opens it, sends its files in parts and finishes it, and then
// it's reconciled with the tree in the background.
import error
import json { Json }
import server/store
import ./paths { TreePath }
import ./scans { Progress, Scan, Scans }
import ./totals { FileSize }
import ./tree { Tree }

const time_to_finish = 7 * 24h

// Other writers wait for a step, so it's kept to about a tenth of a second.
const work_per_step = 10_000

pub type Status = open | reconciling | done | expired

pub data Listing {
  agent: Text,
  path: TreePath,
  at: Moment,
  status: Status = :open,
  file_count: Int = 0,
  progress: Progress = Progress {},
  next_step_at: Moment?,
}

fn Listing.scan(self, id: Str) -> Scan { Scan { id, path: @path, at: @at } }

data ListingIndexes { due: store.Due, reconciling: store.Index<Moment> }

ListingIndexes is store.Indexes<Text, Listing> {
  fn add_keys(edit self, _id: Text, listing: Listing) {
    @due.add(listing.next_step_at)
    if listing.status is :reconciling { @reconciling.add(listing.at) }
  }
}

pub type Listings {
  rows: store.Table<Text, Listing, store.InMemory, ListingIndexes> = store.Table(),
  scans: Scans = Scans.new(),
}

pub Listings is store.Tables { may edit }

pub fn Listings.new() -> Listings { Listings {} }
pub fn Listings.get(self, id: Str) -> Listing? { @rows.get(id) }
pub fn Listings.step_times(self) -> store.Times<Text> { @rows.times(it => it.due) }

pub fn Listings.open(edit self, scan: Scan, agent: Str, now: Moment) {
  @rows.insert(scan.id, Listing {
    agent,
    path: scan.path,
    at: scan.at,
    next_step_at: now + time_to_finish,
  })
}

pub data File is Json { path: TreePath, size: FileSize }

pub fn Listings.add_files(edit self, id: Str, files: [File]) {
  var listing = @get_open(id)
  scan = listing.scan(id)
  for index, file in files {
    error.check(scan.path.is_above(file.path), "file {index} isn't beneath the listing's path")
    match @scans.add(scan, file.path, file.size) {
      :added => listing.file_count += 1
      :repeated => {}
      :clashes => fail error.bad_request("file {index} is above or beneath another listed file")
    }
  }

  @rows.put(id, listing)
}

// Whatever isn't listed will be deleted, so the agent's count has to show that no part was lost.
pub fn Listings.finish(edit self, id: Str, file_count: Int, now: Moment) {
  listing = @get_open(id)
  if file_count != listing.file_count {
    fail error.conflict("the listing has {listing.file_count} files", code: "wrong_count")
  }

  @rows.put(id, Listing { ..listing, status: :reconciling, next_step_at: now })
}

fn Listings.get_open(self, id: Str) -> Listing {
  listing = error.found(@rows.get(id))
  if listing.status is not :open {
    fail error.conflict("the listing is {listing.status}", code: "not_open")
  }

  listing
}

// Does some background work for a listing whose time has come.
pub fn Listings.step(edit self, id: Str, edit tree: Tree) {
  if @rows.get(id)?.status == :reconciling { @reconcile_oldest(edit tree) } else { @expire(id) }

  // `jobs.when_due` only saves a step that changes its row's time. This changes it by so little
  // that the next step is due at once.
  _ = @rows.update(id, listing => {
    listing.next_step_at = listing.next_step_at.map(at => at + 1ms)
  })
}

// The oldest goes first, whichever is due, because a newer one would make it stale.
fn Listings.reconcile_oldest(edit self, edit tree: Tree) {
  [id] = @rows.all_by(it => it.reconciling).limit(1).keys() else panic("a listing is reconciling")
  var listing = @rows.get(id) else panic("it's in the index")
  @scans.reconcile(listing.scan(id), edit listing.progress, edit tree, work_per_step)
  if listing.progress.is_done() {
    listing.status = :done
    listing.next_step_at = none
  }

  @rows.put(id, listing)
}

// Forgets a listing that was never finished, a part at a time.
fn Listings.expire(edit self, id: Str) {
  if @scans.forget_some(id) {
    _ = @rows.update(id, listing => { listing.status = :expired })
  } else {
    @rows.remove(id)
  }
}
