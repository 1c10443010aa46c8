// The steps that tests of the whole server share. A team, a member or a field is given by its path.
import json
import multipart
import server/scenarios { Reply, TestClient, anonymous, as_user, becomes_true }

pub fn sign_up(name: Str) -> TestClient {
  as_user(name).with_login(anonymous().post("/join", "name={name}&password={name}+password", :form))
}

pub fn log_in(name: Str) -> TestClient {
  as_user(name)
    .with_login(anonymous().post("/login", "name={name}&password={name}+password", :form))
}

// Returns the new team's path.
pub fn make_team(client: TestClient) -> Text {
  reply = client.post("/teams", json.object().put("name", "{client.name} lab").finish())
  "/teams/{reply.text_at("id")}"
}

// Returns the body with which someone can join.
pub fn invite(client: TestClient, team: Str) -> Text { client.post("{team}/invitations", "").body }

// Returns the new member's path.
pub fn add_member(client: TestClient, team: Str, newcomer: TestClient) -> Text {
  expect newcomer.post("{team}/members", invite(client, team)).status() == 201
  members = client.get("{team}/members")
  newest = members.int_at("members.size") - 1
  "{team}/members/{members.text_at("members.{newest}.id")}"
}

// Returns the path of the team's first member.
pub fn own_seat(client: TestClient, team: Str) -> Text {
  "{team}/members/{client.get("{team}/members").text_at("members.0.id")}"
}

// Sends samples, which are given with spaces between them, as a form file.
pub fn upload(client: TestClient, field: Str, samples: Str) -> Reply {
  send_form(client, field, [:file("samples", "log.txt", "text/plain", samples.replace(" ", "\n"))])
}

pub fn send_form(client: TestClient, field: Str, parts: [multipart.Part]) -> Reply {
  form = multipart.encode(parts) catch _ { panic("the form can't be encoded") }
  client.with_header("content-type", form.content_type)
    .call_with_bytes("POST", "{field}/samples", form.body)
}

pub fn set_range(client: TestClient, field: Str, low: Str, high: Str) -> Reply {
  client.put("{field}/range", json.object().put("min", low).put("max", high).finish())
}

pub fn ask(client: TestClient, field: Str, width: Int) -> Reply {
  client.post("{field}/fits", json.object().put("width", width).finish())
}

// Waits for a fit, and returns its scale, offset and worst error.
pub fn fitted(client: TestClient, field: Str, width: Int) -> Text {
  expect becomes_true(15m, () => client.get("{field}/fits/{width}").text_at("status") == "done")
  reply = client.get("{field}/fits/{width}")
  ["scale", "offset", "worst_error"].map(name => reply.text_at(name)).join(" ")
}

// Makes a field, and waits for its fit. `range` is its two ends, with a space between them.
pub fn add_fitted(client: TestClient, field: Str, samples: Str, width: Int, range: Str = "") {
  expect upload(client, field, samples).status() == 201
  if range.cut(' ') is (low, some(high)) {
    expect set_range(client, field, low, high).status() == 200
  }

  _ = ask(client, field, width)
  _ = fitted(client, field, width)
}

// Returns the sheet's lines, without its header.
pub fn rows(client: TestClient, team: Str, query: Str = "") -> List<Text> {
  sheet = client.get("{team}/fits.csv{query}")
  expect sheet.status() == 200
  lines = sheet.body.lines()
  expect lines[0] == client.get("{team}/fits.csv").body.lines()[0]
  lines[1..].map(line => "{line}")
}
