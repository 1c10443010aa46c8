// Setting and removing a field's range, and what that does to its fits.
import tasks
import server/scenarios { power_loss, start, wait }
import ../main { with_server }
import ./steps { add_fitted, add_member, ask, fitted, make_team, rows, set_range, sign_up, upload }

test "setting, changing or removing a range withdraws the fits, and repeating it doesn't"
    with scenarios {
  with_server(() => {
    ann = sign_up("ann")
    team = make_team(ann)
    temp = "{team}/fields/temp"
    add_fitted(ann, temp, "20 20.5 21 22", width: 9)
    expect fitted(ann, temp, 9) == "0.5 20 0"

    set = set_range(ann, temp, "-4e1", "125.0")
    expect set.status() == 200
    expect set.body
      == `{"name":"temp","samples":4,"min":"20","max":"22","range":{"min":"-40","max":"125"},"fits":[{"width":9,"status":"waiting"}]}`
    expect fitted(ann, temp, 9) == "0.5 -40 0"
    expect rows(ann, team) == ["temp,9,done,0.5,-40,0,true,0,-40,125"]
    expect ann.get("{team}/fields").json_at("fields.0.range") == `{"min":"-40","max":"125"}`

    again = set_range(ann, temp, "-40", "125")
    expect again.status() == 200 and again.text_at("fits.0.status") == "done"

    expect set_range(ann, temp, "-40.2", "125.2").text_at("fits.0.status") == "waiting"
    expect fitted(ann, temp, 9) == "0.5 -40 0"
    _ = set_range(ann, temp, "-40.25", "125")
    expect fitted(ann, temp, 9) == "0.5 -40.5 0"

    expect ann.delete("{temp}/range").status() == 204
    expect fitted(ann, temp, 9) == "0.5 20 0"
    expect not ann.get(temp).contains("range")
    expect rows(ann, team) == ["temp,9,done,0.5,20,0,true,0,,"]
    expect ann.delete("{temp}/range").status() == 404
  })
}

test "a range outlasts uploads and restarts, and is deleted with its field" with scenarios {
  with_server(() => {
    ann = sign_up("ann")
    volts = "{make_team(ann)}/fields/volts"
    add_fitted(ann, volts, "0 0.2 9.9 10.1 19.8 20 29.7 29.9", width: 2, range: "0 36")
    expect fitted(ann, volts, 2) == "10.525018 -0.837526999999999999999 1.037527000000000000001"

    outside = upload(ann, volts, "50")
    expect outside.status() == 201 and outside.json_at("range") == `{"min":"0","max":"36"}`
    power_loss()
    start([])
    expect ann.get(volts).json_at("range") == `{"min":"0","max":"36"}`
    expect fitted(ann, volts, 2) == "13.3 5.05 5.05"  // The last step is 44.95.

    expect ann.delete(volts).status() == 204
    expect not upload(ann, volts, "1").contains("range")
  })
}

test "an exact fit is halved for as long as its field has a range" with scenarios {
  with_server(() => {
    ann = sign_up("ann")
    depth = "{make_team(ann)}/fields/depth"
    add_fitted(ann, depth, "-7 -3 -1", width: 6, range: "-10 0")
    expect fitted(ann, depth, 6) == "0.25 -10 0"
    _ = upload(ann, depth, "30")
    expect fitted(ann, depth, 6) == "1 -10 0"
    expect ann.delete("{depth}/range").status() == 204
    expect fitted(ann, depth, 6) == "1 -7 0"
  })
}

test "equal samples get the finest scale that holds their range, or 1 with none" with scenarios {
  with_server(() => {
    ann = sign_up("ann")
    level = "{make_team(ann)}/fields/level"
    add_fitted(ann, level, "5 5", width: 1, range: "0 10")
    expect fitted(ann, level, 1) == "10.000020000000000000001 5 0"
    expect ann.delete("{level}/range").status() == 204
    expect fitted(ann, level, 1) == "1 5 0"
  })
}

test "a change of range searches again for each fit, except one that was deleted" with scenarios {
  with_server(() => {
    ann = sign_up("ann")
    team = make_team(ann)
    v = "{team}/fields/v"
    _ = upload(ann, v, "1 2 3")
    for width in [8, 2, 4] {
      _ = ask(ann, v, width)
      _ = fitted(ann, v, width)
    }

    expect ann.delete("{v}/fits/4").status() == 204
    expect set_range(ann, v, "0", "3").json_at("fits")
      == `[{"width":2,"status":"waiting"},{"width":8,"status":"waiting"}]`
    for width in [2, 8] { _ = fitted(ann, v, width) }

    expect rows(ann, team) == ["v,2,done,1,0,0,true,0,0,3", "v,8,done,0.015625,0,0,true,0,0,3"]
    expect ann.get("{v}/fits/4").status() == 404
  })
}

test "a range that's refused changes nothing" with scenarios {
  with_server(() => {
    (ann, bo) = (sign_up("ann"), sign_up("bo"))
    team = make_team(ann)
    volts = "{team}/fields/volts"
    add_fitted(ann, volts, "5", width: 2, range: "0 10")
    expect fitted(ann, volts, 2) == "3.333340000000000000001 1.666659999999999999999 0"
    before = ann.get(volts).body

    for (low, high, message) in [
      ("5", "5", "min must be below max"),
      ("6", "5", "min must be below max"),
      ("-0", "0e9", "min must be below max"),
      ("0", "1e15", "max has more than 15 digits before the point"),
      ("1e-22", "1", "min has more than 21 places"),
      ("cold", "1", "min isn't a number"),
      ("0", "", "max isn't a number"),
      ("0", " 1", "max isn't a number"),
    ] {
      reply = set_range(ann, volts, low, high)
      expect reply.status() == 400 and reply.text_at("message") == message
    }

    for body in [`{"min":"0"}`, `{"min":0,"max":1}`, `{"min":null,"max":"1"}`] {
      expect ann.put("{volts}/range", body).status() == 400
    }

    for (client, field) in [(bo, volts), (ann, "{team}/fields/amps")] {
      expect set_range(client, field, "0", "1").status() == 404
      expect client.delete("{field}/range").status() == 404
    }

    expect ann.get(volts).body == before and ann.get("{team}/fields").int_at("fields.size") == 1
  })
}

test "whatever fails, a fit is for the range that its field ends up with" with scenarios {
  with_server(() => {
    (ann, bo) = (sign_up("ann"), sign_up("bo"))
    team = make_team(ann)
    _ = add_member(ann, team, bo)
    volts = "{team}/fields/volts"
    add_fitted(ann, volts, "1 2 3", width: 8)
    expect fitted(ann, volts, 8) == "1 1 0"

    replies = simulate(() => {
      both = tasks.map(
        [(ann, "-10"), (bo, "-20")],
        ((client, low)) => set_range(client, volts, low, "9"),
      )
      wait(1s)
      both
    })

    field = ann.get(volts)
    expect field.contains("range") or replies.all(reply => reply.end is not :status(200))
    expected = if field.contains("range") {
      "0.125 {field.text_at("range.min")} 0"
    } else {
      "1 1 0"
    }

    expect fitted(ann, volts, 8) == expected
  })
}
