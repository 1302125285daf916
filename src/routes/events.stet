// Agents post what happened on the file server.
import json { Json }
import server/http { Request, Response }
import server/verbs { Verbs }
import /src/access { Agent }
import /src/events { Event, Outcome }
import /src/state { database }
import ./reports

pub fn add_routes(edit router: http.Router<Text>) {
  router.with(reports.options, group => group.write("POST /events", record))
}

type Events = List<Event> where it.size <= reports.max_items
data Batch is Json { events: Events }
data Skipped { index: Int, reason: Outcome }
data Receipt is Json { applied: Int, skipped: List<Skipped> }

fn record(agent: Agent, request: Request, batch: Batch) -> Response {
  reports.check_depth(batch.events.sum(event => event.name_count()))
  database.write(request, agent.caller, (state, tx) => {
    var skipped = List<Skipped>()
    for index, event in batch.events {
      reports.check_time(event.at(), tx.now)
      outcome = state.tree.apply(event)
      if outcome is not :applied { skipped.push(Skipped { index, reason: outcome }) }
    }

    http.json_of(200, Receipt { applied: batch.events.size - skipped.size, skipped })
  })
}
