// Deleting an account, and what becomes of its teams.
import tasks
import server/scenarios { day, stored_rows, wait }
import ../main { with_server }
import ./steps { add_member, invite, make_team, own_seat, sign_up, upload }

test "an old session needs the password to delete the account" with scenarios {
  with_server(() => {
    ann = sign_up("ann")
    wait(day)
    expect ann.delete("/me").status() == 403
    expect ann.call("DELETE", "/me", `{"password":"ann password"}`).status() == 204
  })
}

test "a deleted account isn't left as a team's other member" with scenarios {
  with_server(() => {
    (ann, bob) = (sign_up("ann"), sign_up("bob"))
    team = make_team(ann)
    seat = own_seat(ann, team)
    _ = add_member(ann, team, bob)
    _ = upload(ann, "{team}/fields/volts", "1 2 3")

    wait(3ms * each(0..5))  // The library cleans up after an account in its own time.
    expect bob.delete("/me").status() == 204
    expect ann.delete(seat).status() == 409
    wait(1s)
    expect ann.get("{team}/fields/volts").int_at("samples") == 3
  })
}

test "a deleted account's invitation doesn't work" with scenarios {
  with_server(() => {
    (cyd, dee) = (sign_up("cyd"), sign_up("dee"))
    team = make_team(cyd)
    _ = upload(cyd, "{team}/fields/volts", "1 2 3")
    code = invite(cyd, team)

    expect cyd.delete("/me").status() == 204
    expect dee.post("{team}/members", code).status() == 404
    expect dee.get("{team}/fields").status() == 404
  })
}

test "whatever fails, an account and its place in a team go together" with scenarios {
  with_server(() => {
    (ann, bob) = (sign_up("ann"), sign_up("bob"))
    team = make_team(ann)
    seat = own_seat(ann, team)
    _ = add_member(ann, team, bob)
    (deleted, left) = simulate(() => tasks.all(() => bob.delete("/me"), () => ann.delete(seat)))

    is_deleted = bob.get("/teams").status() == 401
    expect is_deleted or deleted.end is not :status(204)
    if ann.get("{team}/members").status() == 200 {
      expect left.end is not :status(204)
      expect ann.delete(seat).status() == if is_deleted { 409 } else { 204 }
    } else {
      expect left.end is not :status(409) and stored_rows("teams").is_empty() == is_deleted
    }
  })
}
