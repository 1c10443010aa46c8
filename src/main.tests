// These tests run the real server on a simulated network, disk and clock. Those here find every
// route by themselves. The rest are in scenes/, by subject.
import fnv
import server/access_test { Customer }
import server/request_search
import server/scenarios { anonymous }
import server/two_worlds
import ./scenes/steps { add_fitted, add_member, ask, log_in, make_team, sign_up, upload }

pub fn with_server(scenario: fn()) { scenarios.run(main, scenario) }

// Creates one team. The next tests find each route by themselves, and copy these requests.
fn set_up_customer(name: Str) -> Customer {
  (owner, spare) = (sign_up(name), log_in(name))
  colleague = sign_up("{name}2")
  team = make_team(owner)
  seat = add_member(owner, team, colleague)
  volts = "{team}/fields/{name}_volts"

  // The test knows a leak by a value that only one team has.
  secret = fnv.hash_32(name)
  add_fitted(owner, volts, "0 {secret}.0123456789", width: 2, range: "-{secret}.9876543210 1")
  Customer {
    people: [owner, colleague],
    leavers: [
      (spare, spare.new_request("POST", "/logout", "")),
      (colleague, owner.new_request("DELETE", seat, "")),
    ],
  }
}

test "each route keeps teams apart" with scenarios {
  set_time_limit(5m)

  // An invitation is meant to work for whoever has its code.
  access_test.run(with_server, set_up_customer, [
    :shared_input("POST /teams/:team/members", "code"),
  ])
}

// This sends thousands of generated requests, and fails if one breaks a rule in `State.rules`,
// causes a panic or gets a 500.
test "no sequence of requests breaks a rule" (seed: request_search.Seed) with scenarios {
  request_search.run(with_server, seed, set_up_customer)
}

// This runs in two worlds, and Ann uploads in only one. Then Bo and a guest try every route, and
// the test fails if they're sent anything different.
test "nobody outside a team can tell that it has a field" with scenarios {
  set_time_limit(5m)
  two_worlds.run(with_server, worlds => {
    (ann, bo) = (sign_up("ann"), set_up_customer("bo").people[0])
    team = make_team(ann)
    _ = worlds.secretly(
      owner: ann,
      outsiders: [bo, anonymous()],
      () => upload(ann, "{team}/fields/thrust", "1 2"),
    )
  })
}

// The proofs in privacy.stet only cover GETs. This tries the writes too.
test "someone who has left a team can't tell what it has done since" with scenarios {
  set_time_limit(5m)
  two_worlds.run(with_server, worlds => {
    (ann, bo) = (sign_up("ann"), set_up_customer("bo").people[0])
    team = make_team(ann)
    seat = add_member(ann, team, bo)
    thrust = "{team}/fields/thrust"
    expect upload(bo, thrust, "1 2").status() == 201
    expect ann.delete(seat).status() == 204
    _ = worlds.secretly(owner: ann, outsiders: [bo], () => ask(ann, thrust, 8))
  })
}
