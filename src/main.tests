// Tests of the whole server: crashes, and requests that are made up for every route.
import server/access_test { Customer }
import server/request_search
import server/scenarios
import ./scenes { log_in, plan, sign_up, with_server }

// A customer is everyone at one debut.
fn set_up_customer(name: Str) -> Customer {
  (host, spare, celebrant) = (sign_up(name), log_in(name), sign_up("{name}-debutante"))
  expect host.post("/debuts", plan("{name}-debutante")).status() == 201
  Customer {
    people: [host, celebrant],
    leavers: [(spare, spare.new_request("POST", "/logout", ""))],
  }
}

test "each route keeps debuts apart" with scenarios {
  set_time_limit(5m)

  // A host may name any account as the celebrant.
  access_test.run(with_server, set_up_customer, [:shared_input("POST /debuts", "celebrant")])
}

test "no sequence of requests breaks a rule" (seed: request_search.Seed) with scenarios {
  request_search.run(with_server, seed, set_up_customer)
}
