// Making teams, and joining and leaving them.
import random
import tasks
import server/scenarios { day, kill, move_clock, start, wait }
import ../main { with_server }
import ./steps { add_member, invite, make_team, sign_up }

test "an account can make ten teams, and a crash doesn't lose them" with scenarios {
  with_server(() => {
    ann = sign_up("ann")
    for _ in 0..10 { _ = make_team(ann) }

    kill()
    start([])
    expect ann.post("/teams", `{"name":"one more"}`).status() == 409
  })
}

test "a colleague can use a team from when they join until they're removed" with scenarios {
  with_server(() => {
    (ann, bo) = (sign_up("ann"), sign_up("bo"))
    team = make_team(ann)
    expect bo.get("{team}/members").status() == 404

    spare = invite(ann, team)
    seat = add_member(ann, team, bo)
    expect bo.post("{team}/members", spare).status() == 409
    expect bo.get("/teams").text_at("teams.0.name") == "ann lab"
    expect bo.get("{team}/members").text_at("members.1.name") == "bo"

    expect ann.delete(seat).status() == 204
    expect bo.post("{team}/members", spare).status() == 404
    expect bo.get("/teams").int_at("teams.size") == 0
    expect bo.delete(team).status() == 404
    expect ann.delete(team).status() == 204
    expect ann.get("/teams").int_at("teams.size") == 0
  })
}

test "an invitation works once, and for a week" with scenarios {
  with_server(() => {
    (ann, bo, cy) = (sign_up("ann"), sign_up("bo"), sign_up("cy"))
    team = make_team(ann)
    (first, second) = (invite(ann, team), invite(ann, team))
    expect bo.post("{team}/members", `{"code":"a guess"}`).status() == 404

    move_clock(day * 7 - 1m)
    expect bo.post("{team}/members", first).status() == 201
    expect cy.post("{team}/members", first).status() == 404
    move_clock(2m)
    expect cy.post("{team}/members", second).status() == 404
  })
}

test "an open invitation holds one of a team's 200 places, until someone leaves" with scenarios {
  set_time_limit(120s)
  with_server(() => {
    (ann, bob, cyd) = (sign_up("ann"), sign_up("bob"), sign_up("cyd"))
    team = make_team(ann)
    invitations = List.filled_by(199, _ => ann.post("{team}/invitations", ""))
    expect invitations.all(reply => reply.status() == 201)
    expect ann.post("{team}/invitations", "").status() == 409

    expect bob.post("{team}/members", invitations[0].body).status() == 201
    expect ann.post("{team}/invitations", "").status() == 409

    expect bob.delete("/me").status() == 204
    expect ann.post("{team}/invitations", "").status() == 201
    expect cyd.post("{team}/members", invitations[1].body).status() == 404
  })
}

test "when both members leave at once, one has to stay" with scenarios {
  with_server(() => {
    people = [sign_up("ann"), sign_up("bo")]
    team = make_team(people[0])
    _ = add_member(people[0], team, people[1])
    members = people[0].get("{team}/members")
    statuses = simulate(only: [], () => tasks.map_index(2, i => {
      people[i].delete("{team}/members/{members.text_at("members.{i}.id")}").status()
    }))

    expect statuses.sorted() == [204, 409]
  })
}

// The model is written from NOTES.md. In it, each call has had its whole effect once it's answered.
test "calls on a team with no pause between them are answered as a model says" with scenarios {
  set_time_limit(120s)
  var rng = random.new(each(0..30))
  with_server(() => {
    people = ["ann", "bob", "cyd", "dee"].map(name => sign_up(name))
    ids = people.map(it => it.get("{make_team(it)}/members").text_at("members.0.id"))
    team = make_team(people[0])
    var accounts: List<Int> = [0, 1, 2, 3], members: List<Int> = [0]
    var code = invite(people[0], team), is_open = true

    for _ in 0..25 {
      who = rng.choice(accounts) else break
      (client, is_member) = (people[who], members.has(who))
      match rng.below(6) {
        0 | 1 if is_member => (code, is_open) = (invite(client, team), true)
        0 | 1 | 2 => {
          status = if is_member { 409 } else if is_open { 201 } else { 404 }
          expect client.post("{team}/members", code).status() == status
          if status == 201 { (members, is_open) = (members + [who], false) }
        }
        3 => {
          other = rng.below(4)
          status = if not is_member or not members.has(other) {
            404
          } else if members.size == 1 {
            409
          } else {
            204
          }

          expect client.delete("{team}/members/{ids[other]}").status() == status
          if status == 204 {
            (members, is_open) = (members.filter(it => it != other), false)
          }
        }
        4 => expect client.get("{team}/fields").status() == if is_member { 200 } else { 404 }
        else => {
          wait(1ms * rng.below(10))
          expect client.delete("/me").status() == 204
          accounts.retain(it => it != who)
          if is_member {
            (members, is_open) = (members.filter(it => it != who), false)
          }
        }
      }
    }
  })
}
