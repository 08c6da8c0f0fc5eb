// Keeps one engineer from holding all of the connections to the database. Only a few of their
// requests are served at once, and the rest wait here, where they hold none.
import error
import server/http
import server/slots
import ./parameters
import ./uploads

// Each has its own line, so an engineer whose changes are slow can still read, or revoke a key.
// A logout or a new password waits for those changes, so revocations don't share their line.
pub type Line = reads | changes | account | revocations

const served_at_once = 2

// Before a route has begun, the wait is cut short by the server's usual time limit, of 30 s.
pub fn wait_in<R>(line: Line, engineer: Str, serve: fn() -> R fails error.Error) -> R {
  slots.run_when_free("{line} {engineer}", () => served_at_once, 2m, serve)
    else fail error.new(429, "Your earlier requests are still being served.", code: "busy")
}

pub data InTurn {}

// Every request comes here, but for the health check, and is refused in the usual order. One with
// an unknown parameter is refused before it waits.
pub InTurn is http.Order<Text> {
  fn answer(self, edit arrived: http.Arrived<Text>, steps: http.OrderSteps<Text>) -> http.Response {
    // No route runs until the request's parameters have been checked against it.
    claim before http.Arrived<Text>.run(_, _, ran) { parameters.check(_, ran) returned _ }

    arrived.require_path()
    route = arrived.require_route()
    parameters.check(edit arrived, route)
    line = line_for(arrived.pattern(route), route.writes) else return arrived.run(steps, route)
    engineer = arrived.caller() else return arrived.run(steps, route)
    wait_in(line, engineer, () => arrived.run(steps, route))
  }
}

// Returns none for the upload, which joins its line by itself. uploads.stet says why.
fn line_for(pattern: Str, writes: Bool) -> Line? {
  if not writes { return :reads }
  match pattern {
    uploads.path => none
    "/keys/:id" => :revocations
    "/keys" | "/logout" | "/password" => :account
    else => :changes
  }
}
