// Keeps writes from holding up reads. A write that's waiting for a change to the company holds a
// database connection, so only some may have one at a time. The rest wait here for their turn.
import error
import server/http
import server/slots
import ./access { Bearer }
import ./drafting

pub type WritesTakeTurns { at_once: Int }

// Transactions can use all but two of the connections, and writes get two thirds of those.
pub fn WritesTakeTurns.new(connections: Int) -> WritesTakeTurns {
  WritesTakeTurns { at_once: max((connections - 2) * 2 / 3, 1) }
}

pub WritesTakeTurns is http.Order<Bearer> {
  fn answer(
    self,
    edit arrived: http.Arrived<Bearer>,
    steps: http.OrderSteps<Bearer>,
  ) -> http.Response {
    arrived.require_path()
    route = arrived.require_route()
    if not route.writes { return arrived.run(steps, route) }

    // Neither a stranger nor a body that's slow to arrive takes a turn. If this can't read the
    // body, `run` fails in the same way, in the usual order of refusals.
    arrived.require_caller()
    arrived.read_body(steps, drafting.max_draft_bytes) catch _ {}
    slots.run_when_free("writes", () => @at_once, forever, () => arrived.run(steps, route))
      else fail error.new(503, "too many writes are waiting")
  }
}
