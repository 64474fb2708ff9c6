// Keeps writes from holding up reads. A write that's waiting for a change to the company holds a
// database connection, so only some may have one at a time. The rest wait here for their turn.
import error
import server/http
import server/slots
import ./access { Bearer }
import ./bodies

pub type WritesTakeTurns { at_once: Int }

// Transactions can use all but two of the connections, and writes get two thirds of those.
pub fn WritesTakeTurns.new(connections: Int) -> WritesTakeTurns {
  WritesTakeTurns { at_once: max((connections - 2) * 2 / 3, 1) }
}

pub WritesTakeTurns is http.Order<Bearer> {
  fn answer(
    self,
    edit arrived: http.Arrived<Bearer>,
    steps: http.OrderSteps<Bearer>,
  ) -> http.Response {
    arrived.require_path()
    route = arrived.require_route()
    if not route.writes { return arrived.run(steps, route) }

    // A stranger is refused without taking a turn.
    arrived.require_caller()

    // The body is read before the turn, unless it's a large list of hires, which `run` reads.
    // bodies.stet says why. If this read fails, `run` fails in the same way, in the usual order of
    // refusals.
    arrived.read_body(steps, bodies.max_before_turn) catch _ {}
    slots.run_when_free("writes", () => @at_once, forever, () => arrived.run(steps, route))
      else fail error.new(503, "too many writes are waiting")
  }
}
