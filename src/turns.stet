// Callers share the database's connections, and a request keeps one for as long as it runs or waits
// for a lock. So each caller runs only a few requests at once, and the rest wait here without one.
import error
import server/http
import server/slots

// Of the pool's 16 connections, transactions get 14, and the night's runs take up to 4 of those.
const requests_each = 3

pub data TakeTurns {}

pub TakeTurns is http.Order<Text> {
  fn answer(self, edit arrived: http.Arrived<Text>, steps: http.OrderSteps<Text>) -> http.Response {
    arrived.require_path()
    route = arrived.require_route()
    caller = arrived.caller() else return arrived.run(steps, route)

    // The server ends this wait after 30 s, even on a route that has a longer time limit.
    slots.run_when_free(
      "caller {caller}",
      () => requests_each,
      forever,
      () => arrived.run(steps, route),
    ) else fail error.unavailable("the caller's earlier requests haven't finished")
  }
}
