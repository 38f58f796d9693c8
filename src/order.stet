// The order of the steps that the server takes with every request.
import server/http { Response }
import ./turns
import ./uploads { is_upload, max_body_bytes }

// The usual order, except that an upload waits for its turn before its body is read. A handler
// can't do that, since by then the body is in memory.
pub data UploadsInTurn {}

pub UploadsInTurn is http.Order<Text> {
  fn answer(self, edit arrived: http.Arrived<Text>, steps: http.OrderSteps<Text>) -> Response {
    arrived.require_path()
    route = arrived.require_route()
    if not is_upload(route.method, arrived.pattern(route)) { return arrived.run(steps, route) }

    declared = arrived.request().header("content-length")?.to_int() else max_body_bytes
    member = arrived.caller() else ""  // Strangers share a turn, and `run` refuses them.
    turns.upload(member, declared.clamp(0, max_body_bytes), () => arrived.run(steps, route))
  }
}
