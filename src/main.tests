// Makes up requests to every route, in search of a panic or a change that breaks `State.rules`.
import server/request_search
import server/scenarios
import ./testing/clients { set_up, with_server }

with scenarios

test "no sequence of requests breaks a rule" (seed: request_search.Seed) {
  request_search.run(with_server, seed, set_up)
}
