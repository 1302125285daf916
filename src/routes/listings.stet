// Agents send full listings, to catch the events that they missed.
import json { Json }
import server/http { Accepted, Created, Reply, Request, Response }
import server/jobs
import server/verbs { Verbs }
import /src/access { Agent }
import /src/listings { File, Status }
import /src/paths { TreePath }
import /src/scans { Corrections, Scan }
import /src/state { State, database }
import ./reports

pub fn add_routes(edit router: http.Router<Text>) {
  router.write("POST /listings", open)
  router.with(reports.options, group => group.write("POST /listings/:id/files", add_files))
  router.write("POST /listings/:id/finish", finish)
  router.read("GET /listings/:id", show)

  router.background(() => {
    jobs.when_due(
      database,
      state => state.listings.step_times(),
      (state, _, id) => { state.listings.step(id, edit state.tree) },
    )
  })
}

data ListingView is Json {
  id: Text,
  path: TreePath,
  at: Moment,
  status: Status,
  file_count: Int,
  corrections: Corrections,
}

fn view(state: State, agent: Agent, id: Str) -> ListingView {
  listing = access.listing(state, agent, id)
  ListingView {
    id,
    path: listing.path,
    at: listing.at,
    status: listing.status,
    file_count: listing.file_count,
    corrections: listing.progress.corrections,
  }
}

data NewListing is Json { path: TreePath, at: Moment }

fn open(agent: Agent, request: Request, new: NewListing) -> Response {
  database.write(request, agent.caller, (state, tx) => {
    reports.check_time(new.at, tx.now)
    id = tx.new_id()
    state.listings.open(Scan { id, path: new.path, at: new.at }, tx.caller_id, tx.now)
    Created(view(state, agent, id)).respond()
  })
}

type Files = List<File> where it.size <= reports.max_items
data Part is Json { files: Files }

fn add_files(agent: Agent, request: Request, id: Str, sent: Part) -> Response {
  database.write(request, agent.caller, (state, _) => {
    _ = access.listing(state, agent, id)
    state.listings.add_files(id, sent.files)
    http.json_of(200, view(state, agent, id))
  })
}

data Finish is Json { file_count: Size }

fn finish(agent: Agent, request: Request, id: Str, sent: Finish) -> Response {
  database.write(request, agent.caller, (state, tx) => {
    _ = access.listing(state, agent, id)
    state.listings.finish(id, sent.file_count, tx.now)
    Accepted(view(state, agent, id)).respond()
  })
}

fn show(agent: Agent, id: Str) -> ListingView { view(database.state(), agent, id) }
