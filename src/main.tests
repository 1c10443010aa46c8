// These tests run the real server on a simulated network, disk and clock.
import json
import multipart
import tasks
import server/access_test { Customer }
import server/request_search
import server/two_worlds
import server/scenarios {
  Reply, TestClient, anonymous, as_user, day, kill, move_clock, power_loss, start, stored_rows,
  wait,
}

fn with_server(scenario: fn()) { scenarios.run(main, scenario) }

fn sign_up(name: Str) -> TestClient {
  as_user(name).with_login(anonymous().post("/join", "name={name}&password={name}+password", :form))
}

fn log_in(name: Str) -> TestClient {
  as_user(name)
    .with_login(anonymous().post("/login", "name={name}&password={name}+password", :form))
}

// Returns the new team's path.
fn make_team(client: TestClient) -> Text {
  reply = client.post("/teams", json.object().put("name", "{client.name} lab").finish())
  "/teams/{reply.text_at("id")}"
}

test "an account can make ten teams, and a crash doesn't lose them" with scenarios {
  with_server(() => {
    ann = sign_up("ann")
    for _ in 0..10 { _ = make_team(ann) }

    kill()
    start([])
    expect ann.post("/teams", `{"name":"one more"}`).status() == 409
  })
}

// Returns the body with which someone can join.
fn invite(client: TestClient, team: Str) -> Text { client.post("{team}/invitations", "").body }

// Returns the new member's path.
fn add_member(client: TestClient, team: Str, newcomer: TestClient) -> Text {
  expect newcomer.post("{team}/members", invite(client, team)).status() == 201
  members = client.get("{team}/members")
  newest = members.int_at("members.size") - 1
  "{team}/members/{members.text_at("members.{newest}.id")}"
}

test "a colleague can use a team from when they join until they're removed" with scenarios {
  with_server(() => {
    (ann, bo) = (sign_up("ann"), sign_up("bo"))
    team = make_team(ann)
    expect bo.get("{team}/members").status() == 404

    spare = invite(ann, team)
    seat = add_member(ann, team, bo)
    expect bo.post("{team}/members", spare).status() == 409
    expect bo.get("/teams").text_at("teams.0.name") == "ann lab"
    expect bo.get("{team}/members").text_at("members.1.name") == "bo"

    expect ann.delete(seat).status() == 204
    expect bo.post("{team}/members", spare).status() == 404
    expect bo.get("/teams").int_at("teams.size") == 0
    expect bo.delete(team).status() == 404
    expect ann.delete(team).status() == 204
    expect ann.get("/teams").int_at("teams.size") == 0
  })
}

test "an invitation works once, and for a week" with scenarios {
  with_server(() => {
    (ann, bo, cy) = (sign_up("ann"), sign_up("bo"), sign_up("cy"))
    team = make_team(ann)
    (first, second) = (invite(ann, team), invite(ann, team))
    expect bo.post("{team}/members", `{"code":"a guess"}`).status() == 404

    move_clock(day * 7 - 1m)
    expect bo.post("{team}/members", first).status() == 201
    expect cy.post("{team}/members", first).status() == 404
    move_clock(2m)
    expect cy.post("{team}/members", second).status() == 404
  })
}

test "when both members leave at once, one has to stay" with scenarios {
  with_server(() => {
    people = [sign_up("ann"), sign_up("bo")]
    team = make_team(people[0])
    _ = add_member(people[0], team, people[1])
    members = people[0].get("{team}/members")
    statuses = simulate(only: [], () => tasks.map_index(2, i => {
      people[i].delete("{team}/members/{members.text_at("members.{i}.id")}").status()
    }))

    expect statuses.sorted() == [204, 409]
  })
}

// Sends samples, which are given with spaces between them, as a form file.
fn upload(client: TestClient, field: Str, samples: Str) -> Reply {
  form = multipart.encode([
    :file("samples", "log.txt", "text/plain", samples.replace(" ", "\n")),
  ]) catch _ {
    panic("the form can't be encoded")
  }

  client.with_header("content-type", form.content_type)
    .call_with_bytes("POST", "{field}/samples", form.body)
}

test "uploads add up to a history, and a bad one adds nothing" with scenarios {
  with_server(() => {
    ann = sign_up("ann")
    team = make_team(ann)
    volts = "{team}/fields/volts"
    expect upload(ann, volts, "3.3 3.1").status() == 201
    expect upload(ann, volts, "9 oops").text_at("message") == "line 2 isn't a number"
    expect upload(ann, "{team}/fields/=cmd", "1").status() == 400
    expect ann.post("{volts}/samples", `{}`).status() == 415
    expect upload(ann, volts, "2.95").status() == 201

    power_loss()
    start([])
    expect ann.get(volts).body == `{"name":"volts","samples":3,"min":"2.95","max":"3.3"}`
    expect ann.get("{team}/fields").int_at("fields.size") == 1

    expect ann.delete(volts).status() == 204
    expect ann.get(volts).status() == 404
    expect stored_rows("uploads").is_empty()
  })
}

// This runs many times, each with a different crash or disk fault, and another order of events.
test "whatever fails, an upload is kept whole or not at all, and a retry doesn't repeat it"
    with scenarios {
  with_server(() => {
    ann = sign_up("ann")
    volts = "{make_team(ann)}/fields/volts"
    expect upload(ann, volts, "0 0 0").status() == 201
    clients = ["a", "b"].map(key => ann.with_header("idempotency-key", key))
    replies = simulate(() => tasks.map(clients, client => upload(client, volts, "1 2 3")))

    saved = ann.get(volts).int_at("samples")
    expect saved % 3 == 0 and saved >= 3 + 3 * replies.count(reply => reply.end is :status(201))

    // The reply to a form isn't kept, so a repeat of one that was saved is told just that.
    repeats = clients.map(client => upload(client, volts, "1 2 3")).filter(it => it.status() != 201)
    expect repeats.size == saved / 3 - 1
    expect repeats.all(reply => reply.text_at("error") == "already_done")
    expect ann.get(volts).int_at("samples") == 9 and stored_rows("uploads").size == 3
  })
}

test "an old session needs the password to delete the account" with scenarios {
  with_server(() => {
    ann = sign_up("ann")
    wait(day)
    expect ann.delete("/me").status() == 403
    expect ann.call("DELETE", "/me", `{"password":"ann password"}`).status() == 204
  })
}

// Creates one team. The next tests find each route by themselves, and copy these requests.
fn set_up_customer(name: Str) -> Customer {
  (owner, spare) = (sign_up(name), log_in(name))
  colleague = sign_up("{name}2")
  team = make_team(owner)
  seat = add_member(owner, team, colleague)
  expect upload(owner, "{team}/fields/{name}_volts", "3.3 3.1 2.95").status() == 201
  Customer {
    people: [owner, colleague],
    leavers: [
      (spare, spare.new_request("POST", "/logout", "")),
      (colleague, owner.new_request("DELETE", seat, "")),
    ],
  }
}

test "each route keeps teams apart" with scenarios {
  set_time_limit(5m)

  // An invitation is meant to work for whoever has its code.
  access_test.run(with_server, set_up_customer, [
    :shared_input("POST /teams/:team/members", "code"),
  ])
}

// This sends thousands of generated requests, and fails if one breaks a rule in state.stet, causes
// a panic or gets a 500.
test "no sequence of requests breaks a rule" (seed: request_search.Seed) with scenarios {
  request_search.run(with_server, seed, set_up_customer)
}

// This runs in two worlds, and Ann uploads in only one. Then Bo and a guest try every route, and
// the test fails if they're sent anything different.
test "nobody outside a team can tell that it has a field" with scenarios {
  two_worlds.run(with_server, worlds => {
    (ann, bo) = (sign_up("ann"), set_up_customer("bo").people[0])
    team = make_team(ann)
    _ = worlds.secretly(
      owner: ann,
      outsiders: [bo, anonymous()],
      () => upload(ann, "{team}/fields/thrust", "1 2"),
    )
  })
}
