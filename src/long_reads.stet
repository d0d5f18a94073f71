// For routes that may have to go through every file in the archive: forecasts and due lists.
import error
import tasks
import server/http

pub const limits = http.Options { time_limit: 5m, cpu: 60s }

// Call this between slow steps, or such a route holds up every other request on its core.
pub fn let_others_run() {
  if not tasks.yield_now() {
    fail error.unavailable("The forecast was canceled or took too long.")
  }
}
