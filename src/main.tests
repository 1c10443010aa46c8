// These tests run the real server on a simulated network, disk and clock.
import json
import tasks
import server/access_test { Customer }
import server/request_search
import server/scenarios {
  Reply, TestClient, anonymous, as_user, day, kill, move_clock, start, wait,
}

fn with_server(scenario: fn()) { scenarios.run(main, scenario) }

fn sign_up(name: Str) -> TestClient {
  as_user(name).with_login(anonymous().post("/join", "name={name}&password={name}+password", :form))
}

fn log_in(name: Str) -> TestClient {
  as_user(name)
    .with_login(anonymous().post("/login", "name={name}&password={name}+password", :form))
}

// Returns the new team's path.
fn make_team(client: TestClient) -> Text {
  reply = client.post("/teams", json.object().put("name", "{client.name} lab").finish())
  "/teams/{reply.text_at("id")}"
}

test "an account can make ten teams, and a crash doesn't lose them" with scenarios {
  with_server(() => {
    ann = sign_up("ann")
    for _ in 0..10 { _ = make_team(ann) }

    kill()
    start([])
    expect ann.post("/teams", `{"name":"one more"}`).status() == 409
  })
}

// Returns the body with which someone can join.
fn invite(client: TestClient, team: Str) -> Text { client.post("{team}/invitations", "").body }

// Returns the new member's path.
fn add_member(client: TestClient, team: Str, newcomer: TestClient) -> Text {
  expect newcomer.post("{team}/members", invite(client, team)).status() == 201
  members = client.get("{team}/members")
  newest = members.int_at("members.size") - 1
  "{team}/members/{members.text_at("members.{newest}.id")}"
}

test "a colleague can use a team from when they join until they're removed" with scenarios {
  with_server(() => {
    (ann, bo) = (sign_up("ann"), sign_up("bo"))
    team = make_team(ann)
    expect bo.get("{team}/members").status() == 404

    spare = invite(ann, team)
    seat = add_member(ann, team, bo)
    expect bo.post("{team}/members", spare).status() == 409
    expect bo.get("/teams").text_at("teams.0.name") == "ann lab"
    expect bo.get("{team}/members").text_at("members.1.name") == "bo"

    expect ann.delete(seat).status() == 204
    expect bo.post("{team}/members", spare).status() == 404
    expect bo.get("/teams").int_at("teams.size") == 0
    expect bo.delete(team).status() == 404
    expect ann.delete(team).status() == 204
    expect ann.get("/teams").int_at("teams.size") == 0
  })
}

test "an invitation works once, and for a week" with scenarios {
  with_server(() => {
    (ann, bo, cy) = (sign_up("ann"), sign_up("bo"), sign_up("cy"))
    team = make_team(ann)
    (first, second) = (invite(ann, team), invite(ann, team))
    expect bo.post("{team}/members", `{"code":"a guess"}`).status() == 404

    move_clock(day * 7 - 1m)
    expect bo.post("{team}/members", first).status() == 201
    expect cy.post("{team}/members", first).status() == 404
    move_clock(2m)
    expect cy.post("{team}/members", second).status() == 404
  })
}

test "when both members leave at once, one has to stay" with scenarios {
  with_server(() => {
    people = [sign_up("ann"), sign_up("bo")]
    team = make_team(people[0])
    _ = add_member(people[0], team, people[1])
    members = people[0].get("{team}/members")
    statuses = simulate(only: [], () => tasks.map_index(2, i => {
      people[i].delete("{team}/members/{members.text_at("members.{i}.id")}").status()
    }))

    expect statuses.sorted() == [204, 409]
  })
}

test "an old session needs the password to delete the account" with scenarios {
  with_server(() => {
    ann = sign_up("ann")
    wait(day)
    expect ann.delete("/me").status() == 403
    expect ann.call("DELETE", "/me", `{"password":"ann password"}`).status() == 204
  })
}

// Creates one team. The next tests find each route by themselves, and copy these requests.
fn set_up_customer(name: Str) -> Customer {
  (owner, spare) = (sign_up(name), log_in(name))
  (colleague, leaver) = (sign_up("{name}2"), sign_up("{name}3"))
  team = make_team(owner)
  seat = add_member(owner, team, leaver)
  _ = add_member(owner, team, colleague)
  Customer {
    people: [owner, colleague],
    leavers: [
      (spare, spare.new_request("POST", "/logout", "")),
      (leaver, owner.new_request("DELETE", seat, "")),
    ],
  }
}

test "each route keeps teams apart" with scenarios {
  set_time_limit(5m)

  // An invitation is meant to work for whoever has its code.
  access_test.run(with_server, set_up_customer, [
    :shared_input("POST /teams/:team/members", "code"),
  ])
}

// This sends thousands of generated requests, and fails if one breaks a rule in state.stet, causes
// a panic or gets a 500.
test "no sequence of requests breaks a rule" (seed: request_search.Seed) with scenarios {
  request_search.run(with_server, seed, set_up_customer)
}
