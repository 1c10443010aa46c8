// These tests run the real server on a simulated network, disk and clock.
import fnv
import tasks
import server/access_test { Customer }
import server/request_search
import server/scenarios {
  Reply, anonymous, kill, power_loss, set_disk_fault, start, stored_rows, wait,
}
import server/two_worlds
import ./firmware
import ./scenes/steps {
  add_fitted, add_member, ask, fitted, log_in, make_team, rows, set_range, sign_up, upload,
}

pub fn with_server(scenario: fn()) { scenarios.run(main, scenario) }

test "a fit is found in the background, and kept until it's deleted" with scenarios {
  with_server(() => {
    ann = sign_up("ann")
    volts = "{make_team(ann)}/fields/volts"
    expect ask(ann, volts, 2).status() == 404
    _ = upload(ann, volts, "0 0.2 9.9 10.1 19.8 20 29.7 29.9")
    for width in [-1, 0, 33] { expect ask(ann, volts, width).status() == 400 }

    asked = ask(ann, volts, 2)
    expect asked.status() == 202 and asked.body == `{"width":2,"status":"waiting"}`
    expect ask(ann, volts, 32).status() == 202 and ask(ann, volts, 1).status() == 202
    expect fitted(ann, volts, 32) == "0.1 0 0"
    expect fitted(ann, volts, 1) == "19.8 5.05 5.05"
    expect fitted(ann, volts, 2) == "9.9 0.1 0.1"

    kill()
    start([])
    again = ask(ann, volts, 2)
    expect again.status() == 200
    expect again.body
      == `{"width":2,"status":"done","scale":"9.9","offset":"0.1","worst_error":"0.1","optimal":true,"error_lower_bound":"0.1"}`
    expect ann.get(volts).json_at("fits.1") == again.body

    expect ann.delete("{volts}/fits/2").status() == 204
    expect ann.get("{volts}/fits/2").status() == 404
  })
}

test "an upload withdraws a fit, and the next one holds the new samples too" with scenarios {
  with_server(() => {
    ann = sign_up("ann")
    volts = "{make_team(ann)}/fields/volts"
    add_fitted(ann, volts, "1 2 3", width: 8)
    expect fitted(ann, volts, 8) == "1 1 0"
    expect upload(ann, volts, "-0.5").text_at("fits.0.status") == "waiting"
    expect fitted(ann, volts, 8) == "0.5 -0.5 0"
  })
}

test "a fit is for the rounded samples, and only an upload's reply has its count" with scenarios {
  with_server(() => {
    ann = sign_up("ann")
    team = make_team(ann)
    volts = "{team}/fields/volts"
    expect upload(ann, volts, "0 1.0000000000000000000004 2 2.9999999999999999999996").body
      == `{"name":"volts","samples":4,"min":"0","max":"3","fits":[],"rounded":2}`
    _ = ask(ann, volts, 2)
    expect fitted(ann, volts, 2) == "1 0 0"
    expect ann.get("{volts}/fits/2").text_at("optimal") == "true"

    again = upload(ann, volts, "1")
    expect again.int_at("samples") == 5 and again.int_at("rounded") == 0
    for path in [volts, "{team}/fields"] { expect not ann.get(path).contains("rounded") }
  })
}

test "a fit takes in every upload, wherever the batches of samples end" with scenarios {
  with_server(() => {
    ann = sign_up("ann")
    volts = "{make_team(ann)}/fields/volts"

    // Each upload begins with a sample that halves the scale.
    for (first, count, expected) in [
      ("8", state.batch_size - 1, "8 0 0"),
      ("4", 1, "4 0 0"),
      ("2", state.batch_size + 1, "2 0 0"),
      ("-1", 2 * state.batch_size, "1 -1 0"),
    ] {
      expect upload(ann, volts, first + " 0".repeat(count - 1)).status() == 201
      _ = ask(ann, volts, 8)
      expect fitted(ann, volts, 8) == expected
    }

    expect ann.get(volts).int_at("samples") == 4 * state.batch_size + 1
  })
}

test "whatever fails, a fit that was accepted gets done" with scenarios {
  with_server(() => {
    ann = sign_up("ann")
    volts = "{make_team(ann)}/fields/volts"
    _ = upload(ann, volts, "1 2 3")
    asked = simulate(() => {
      reply = ask(ann, volts, 8)
      wait(1s)
      reply
    })

    if asked.end is not :status(202) { _ = ask(ann, volts, 8) }
    expect fitted(ann, volts, 8) == "1 1 0"
  })
}

test "a fit is for the final history, however colleagues' requests overlap" with scenarios {
  with_server(() => {
    (ann, bo) = (sign_up("ann"), sign_up("bo"))
    team = make_team(ann)
    _ = add_member(ann, team, bo)
    volts = "{team}/fields/volts"
    _ = upload(ann, volts, "1 2 3")

    // A search takes no simulated time, so search_jobs.tests has an upload during one.
    set_disk_fault(:slow(10ms))
    (delay, replaces_field) = (4ms * each(0..6), each(false, true))
    _ = tasks.all(
      () => ask(ann, volts, 8),
      () => {
        _ = tasks.sleep(delay)
        if replaces_field { expect bo.delete(volts).status() == 204 }
        expect upload(bo, volts, "-0.5 1 3").status() == 201
        if replaces_field { _ = ask(bo, volts, 8) }
      },
    )

    expect fitted(ann, volts, 8) == "0.5 -0.5 0"
  })
}

test "setting, changing or removing a range withdraws the fits, and repeating it doesn't"
    with scenarios {
  with_server(() => {
    ann = sign_up("ann")
    team = make_team(ann)
    temp = "{team}/fields/temp"
    add_fitted(ann, temp, "20 20.5 21 22", width: 9)
    expect fitted(ann, temp, 9) == "0.5 20 0"

    set = set_range(ann, temp, "-4e1", "125.0")
    expect set.status() == 200
    expect set.body
      == `{"name":"temp","samples":4,"min":"20","max":"22","range":{"min":"-40","max":"125"},"fits":[{"width":9,"status":"waiting"}]}`
    expect fitted(ann, temp, 9) == "0.5 -40 0"
    expect rows(ann, team) == ["temp,9,done,0.5,-40,0,true,0,-40,125"]
    expect ann.get("{team}/fields").json_at("fields.0.range") == `{"min":"-40","max":"125"}`

    again = set_range(ann, temp, "-40", "125")
    expect again.status() == 200 and again.text_at("fits.0.status") == "done"

    expect set_range(ann, temp, "-40.2", "125.2").text_at("fits.0.status") == "waiting"
    expect fitted(ann, temp, 9) == "0.5 -40 0"
    _ = set_range(ann, temp, "-40.25", "125")
    expect fitted(ann, temp, 9) == "0.5 -40.5 0"

    expect ann.delete("{temp}/range").status() == 204
    expect fitted(ann, temp, 9) == "0.5 20 0"
    expect not ann.get(temp).contains("range")
    expect rows(ann, team) == ["temp,9,done,0.5,20,0,true,0,,"]
    expect ann.delete("{temp}/range").status() == 404
  })
}

test "a range outlasts uploads and restarts, and is deleted with its field" with scenarios {
  with_server(() => {
    ann = sign_up("ann")
    volts = "{make_team(ann)}/fields/volts"
    add_fitted(ann, volts, "0 0.2 9.9 10.1 19.8 20 29.7 29.9", width: 2, range: "0 36")
    expect fitted(ann, volts, 2) == "10.525018 -0.837526999999999999999 1.037527000000000000001"

    outside = upload(ann, volts, "50")
    expect outside.status() == 201 and outside.json_at("range") == `{"min":"0","max":"36"}`
    power_loss()
    start([])
    expect ann.get(volts).json_at("range") == `{"min":"0","max":"36"}`
    expect fitted(ann, volts, 2) == "13.3 5.05 5.05"  // The last step is 44.95.

    expect ann.delete(volts).status() == 204
    expect not upload(ann, volts, "1").contains("range")
  })
}

test "an exact fit is halved for as long as its field has a range" with scenarios {
  with_server(() => {
    ann = sign_up("ann")
    depth = "{make_team(ann)}/fields/depth"
    add_fitted(ann, depth, "-7 -3 -1", width: 6, range: "-10 0")
    expect fitted(ann, depth, 6) == "0.25 -10 0"
    _ = upload(ann, depth, "30")
    expect fitted(ann, depth, 6) == "1 -10 0"
    expect ann.delete("{depth}/range").status() == 204
    expect fitted(ann, depth, 6) == "1 -7 0"
  })
}

test "equal samples get the finest scale that holds their range, or 1 with none" with scenarios {
  with_server(() => {
    ann = sign_up("ann")
    level = "{make_team(ann)}/fields/level"
    add_fitted(ann, level, "5 5", width: 1, range: "0 10")
    expect fitted(ann, level, 1) == "10.000020000000000000001 5 0"
    expect ann.delete("{level}/range").status() == 204
    expect fitted(ann, level, 1) == "1 5 0"
  })
}

test "a change of range searches again for each fit, except one that was deleted" with scenarios {
  with_server(() => {
    ann = sign_up("ann")
    team = make_team(ann)
    v = "{team}/fields/v"
    _ = upload(ann, v, "1 2 3")
    for width in [8, 2, 4] {
      _ = ask(ann, v, width)
      _ = fitted(ann, v, width)
    }

    expect ann.delete("{v}/fits/4").status() == 204
    expect set_range(ann, v, "0", "3").json_at("fits")
      == `[{"width":2,"status":"waiting"},{"width":8,"status":"waiting"}]`
    for width in [2, 8] { _ = fitted(ann, v, width) }

    expect rows(ann, team) == ["v,2,done,1,0,0,true,0,0,3", "v,8,done,0.015625,0,0,true,0,0,3"]
    expect ann.get("{v}/fits/4").status() == 404
  })
}

test "a range that's refused changes nothing" with scenarios {
  with_server(() => {
    (ann, bo) = (sign_up("ann"), sign_up("bo"))
    team = make_team(ann)
    volts = "{team}/fields/volts"
    add_fitted(ann, volts, "5", width: 2, range: "0 10")
    expect fitted(ann, volts, 2) == "3.333340000000000000001 1.666659999999999999999 0"
    before = ann.get(volts).body

    for (low, high, message) in [
      ("5", "5", "min must be below max"),
      ("6", "5", "min must be below max"),
      ("-0", "0e9", "min must be below max"),
      ("0", "1e15", "max has more than 15 digits before the point"),
      ("1e-22", "1", "min has more than 21 places"),
      ("cold", "1", "min isn't a number"),
      ("0", "", "max isn't a number"),
      ("0", " 1", "max isn't a number"),
    ] {
      reply = set_range(ann, volts, low, high)
      expect reply.status() == 400 and reply.text_at("message") == message
    }

    for body in [`{"min":"0"}`, `{"min":0,"max":1}`, `{"min":null,"max":"1"}`] {
      expect ann.put("{volts}/range", body).status() == 400
    }

    for (client, field) in [(bo, volts), (ann, "{team}/fields/amps")] {
      expect set_range(client, field, "0", "1").status() == 404
      expect client.delete("{field}/range").status() == 404
    }

    expect ann.get(volts).body == before and ann.get("{team}/fields").int_at("fields.size") == 1
  })
}

test "whatever fails, a fit is for the range that its field ends up with" with scenarios {
  with_server(() => {
    (ann, bo) = (sign_up("ann"), sign_up("bo"))
    team = make_team(ann)
    _ = add_member(ann, team, bo)
    volts = "{team}/fields/volts"
    add_fitted(ann, volts, "1 2 3", width: 8)
    expect fitted(ann, volts, 8) == "1 1 0"

    replies = simulate(() => {
      both = tasks.map(
        [(ann, "-10"), (bo, "-20")],
        ((client, low)) => set_range(client, volts, low, "9"),
      )
      wait(1s)
      both
    })

    field = ann.get(volts)
    expect field.contains("range") or replies.all(reply => reply.end is not :status(200))
    expected = if field.contains("range") {
      "0.125 {field.text_at("range.min")} 0"
    } else {
      "1 1 0"
    }

    expect fitted(ann, volts, 8) == expected
  })
}

test "the sheet has each of the team's fits, with every digit" with scenarios {
  with_server(() => {
    ann = sign_up("ann")
    team = make_team(ann)
    (volts, cold) = ("{team}/fields/volts", "{team}/fields/cold")
    _ = upload(ann, volts, "0 0.2 9.9 10.1 19.8 20 29.7 29.9")
    _ = upload(ann, cold, "-40.000000000000000000001 -39")
    for (field, width) in [(volts, 12), (volts, 2), (cold, 2)] {
      _ = ask(ann, field, width)
      _ = fitted(ann, field, width)
    }

    sheet = ann.get("{team}/fits.csv")
    expect sheet.header("content-type") == "text/csv; charset=utf-8"
    expect sheet.body.lines() == [
      "field,width,status,scale,offset,worst_error,optimal,error_lower_bound,range_min,range_max",
      "cold,2,done,1.000000000000000000001,-40.000000000000000000001,0,true,0,,",
      "volts,2,done,9.9,0.1,0.1,true,0.1,,",
      "volts,12,done,0.1,0,0,true,0,,",
    ]

    expect rows(ann, team, "?width=12") == ["volts,12,done,0.1,0,0,true,0,,"]
    expect ann.get("{team}/fits.csv?width=33").status() == 400
  })
}

test "digits shortens the sheet, and changes nothing that's stored" with scenarios {
  with_server(() => {
    ann = sign_up("ann")
    team = make_team(ann)
    level = "{team}/fields/level"
    add_fitted(ann, level, "4.9 5.1", width: 2, range: "1 9")
    add_fitted(ann, "{team}/fields/temp", "20 20.5 21 22", width: 9, range: "-40 125")
    stored = stored_rows()

    temp_row = "temp,9,done,0.5,-40,0,true,0,-40,125"
    expect rows(ann, team, "?digits=1") == ["level,2,done,3,2,0.1,true,0.1,1,9", temp_row]
    expect rows(ann, team, "?digits=17")[1] == temp_row
    expect rows(ann, team, "?digits=3") == ["level,2,done,2.67,2.33,0.1,true,0.1,1,9", temp_row]
    expect rows(ann, team, "?width=2&digits=3") == ["level,2,done,2.67,2.33,0.1,true,0.1,1,9"]

    expect stored_rows() == stored
    expect ann.get("{level}/fits/2").text_at("status") == "done"
    expect fitted(ann, level, 2) == "2.666672666666666666667 2.333327333333333333333 0.1"
    expect rows(ann, team)
      == ["level,2,done,2.666672666666666666667,2.333327333333333333333,0.1,true,0.1,1,9", temp_row]
  })
}

test "digits rounds only scales and offsets, and writes them as plain decimals" with scenarios {
  with_server(() => {
    ann = sign_up("ann")
    team = make_team(ann)
    (low, high) = ("1.475008600000000000001", "8.6")
    add_fitted(ann, "{team}/fields/a", "5000", width: 2, range: "1000 9000")
    add_fitted(ann, "{team}/fields/b", "-0.005", width: 2, range: "-0.009 -0.001")
    add_fitted(ann, "{team}/fields/c", "5", width: 2, range: "2.0001 7.9999")
    add_fitted(ann, "{team}/fields/d", "4.9 5.1", width: 2, range: "{low} {high}")
    add_fitted(ann, "{team}/fields/e", "0 1.2345", width: 2, range: "0 1")
    expect fitted(ann, "{team}/fields/c", 2) == "1.999938666600000000001 3.000061333399999999999 0"
    expect fitted(ann, "{team}/fields/d", 2) == "2.35 2.65 0.1"

    expect rows(ann, team, "?digits=3")[2] == "c,2,done,2,3,0,true,0,2.0001,7.9999"
    expect rows(ann, team, "?digits=2") == [
      "a,2,done,2700,2300,0,true,0,1000,9000",
      "b,2,done,0.0027,-0.0077,0,true,0,-0.009,-0.001",
      "c,2,done,2,3,0,true,0,2.0001,7.9999",
      "d,2,done,2.4,2.6,0.1,true,0.1,{low},{high}",
      "e,2,done,0.62,0,0.0055,false,0,0,1",
    ]
  })
}

test "a shortened row holds its samples and its range, and tells its own error" with scenarios {
  with_server(() => {
    ann = sign_up("ann")
    team = make_team(ann)
    add_fitted(ann, "{team}/fields/level", "5", width: 2, range: "1.6 8.4")

    // The sample that's furthest off is in the second batch, and isn't the lowest or the highest.
    ticks = "{team}/fields/ticks"
    add_fitted(ann, ticks, "0 ".repeat(state.batch_size) + "3.1 4.65", width: 2)
    expect fitted(ann, ticks, 2) == "1.55 0 0"
    add_fitted(ann, "{team}/fields/year", "1234", width: 2)
    expect fitted(ann, "{team}/fields/year", 2) == "1 1234 0"

    expect rows(ann, team, "?digits=1&width=2") == [
      "level,2,done,2.3,2.7,0,true,0,1.6,8.4",
      "ticks,2,done,2,0,0.9,false,0,,",
      "year,2,done,1,1234,0,true,0,,",
    ]
  })
}

test "a halved scale is only exact with all of its digits" with scenarios {
  with_server(() => {
    ann = sign_up("ann")
    team = make_team(ann)
    add_fitted(ann, "{team}/fields/percent", "0 100", width: 16, range: "0 100")
    expect rows(ann, team, "?digits=3") == ["percent,16,done,0.00305,0,0.00035,false,0,0,100"]
    expect rows(ann, team, "?digits=11") == ["percent,16,done,0.0030517578125,0,0,true,0,0,100"]
  })
}

test "a shortened row keeps the digits that its margin needs" with scenarios {
  with_server(() => {
    ann = sign_up("ann")
    team = make_team(ann)
    add_fitted(ann, "{team}/fields/temp", "20 21 22.5", width: 2, range: "-40 125")
    expect rows(ann, team, "?digits=4") == ["temp,2,done,41.5001,-20.2501,1.25,true,1.25,-40,125"]
  })
}

test "digits leaves a waiting row as it is" with scenarios {
  with_server(() => {
    ann = sign_up("ann")
    team = make_team(ann)
    noise = "{team}/fields/noise"
    _ = upload(ann, noise, "0.3 -0.7")
    _ = set_range(ann, noise, "-8.125", "8.125")

    set_disk_fault(:slow(1s))  // The fit waits until its answer has been saved.
    _ = ask(ann, noise, 16)
    expect rows(ann, team, "?digits=2") == ["noise,16,waiting,,,,,,-8.125,8.125"]
  })
}

test "a shortened row is for one history, while a colleague uploads" with scenarios {
  with_server(() => {
    (ann, bo) = (sign_up("ann"), sign_up("bo"))
    team = make_team(ann)
    _ = add_member(ann, team, bo)
    volts = "{team}/fields/volts"
    add_fitted(ann, volts, "0 1.1", width: 2)
    expect fitted(ann, volts, 2) == "1.1 0 0"

    set_disk_fault(:slow(10ms))
    (_, seen) = tasks.all(
      () => upload(bo, volts, "2.2"),
      () => List.filled_by(20, _ => {
        _ = tasks.sleep(5ms)
        rows(ann, team, "?digits=1").join("")
      }),
    )

    var versions = seen
    versions.dedup()
    expect versions == [
      "volts,2,done,1,0,0.1,false,0,,",
      "volts,2,waiting,,,,,,,",
      "volts,2,done,1,0,0.2,false,0,,",
    ]
  })
}

test "digits has to be from 1 to 17, and is no way into another team" with scenarios {
  with_server(() => {
    (ann, bo) = (sign_up("ann"), sign_up("bo"))
    team = make_team(ann)
    for digits in ["0", "18", "-1", "2.5", "few", "", "99999999999999999999"] {
      expect ann.get("{team}/fits.csv?digits={digits}").status() == 400
    }

    expect rows(ann, team, "?width=&digits=3").is_empty()
    expect bo.get("{team}/fits.csv?digits=3").status() == 404
    expect anonymous().get("{team}/fits.csv?digits=3").status() == 401
  })
}

// Returns each code that firmware may give a value, in 32-bit or 64-bit floats.
fn codes_in_floats(fit: Reply, value: Str) -> List<F64> {
  (scale, offset) = (fit.text_at("scale"), fit.text_at("offset"))
  firmware.codes_in_f32(value, scale, offset) + firmware.codes_in_f64(value, scale, offset)
}

test "a range's ends don't overflow in floats" with scenarios {
  with_server(() => {
    ann = sign_up("ann")
    level = "{make_team(ann)}/fields/level"
    add_fitted(ann, level, "4.9 5.1", width: 2, range: "1 9")
    fit = ann.get("{level}/fits/2")
    expect codes_in_floats(fit, "1").all(code => code == 0.0)
    expect codes_in_floats(fit, "9").all(code => code == 2.0)
  })
}

test "samples don't overflow in floats, when there's one more than there are codes" with scenarios {
  with_server(() => {
    ann = sign_up("ann")
    count = "{make_team(ann)}/fields/count"
    samples = List.filled_by(257, at => "{at}")
    add_fitted(ann, count, samples.join(" "), width: 8)
    fit = ann.get("{count}/fits/8")
    expect fit.text_at("worst_error") == "0.5" and fit.text_at("optimal") == "true"
    for sample in samples {
      expect codes_in_floats(fit, sample).all(code => 0.0 <= code <= 255.0)
    }
  })
}

// Creates one team. The next tests find each route by themselves, and copy these requests.
fn set_up_customer(name: Str) -> Customer {
  (owner, spare) = (sign_up(name), log_in(name))
  colleague = sign_up("{name}2")
  team = make_team(owner)
  seat = add_member(owner, team, colleague)
  volts = "{team}/fields/{name}_volts"

  // The test knows a leak by a value that only one team has.
  secret = fnv.hash_32(name)
  add_fitted(owner, volts, "0 {secret}.0123456789", width: 2, range: "-{secret}.9876543210 1")
  Customer {
    people: [owner, colleague],
    leavers: [
      (spare, spare.new_request("POST", "/logout", "")),
      (colleague, owner.new_request("DELETE", seat, "")),
    ],
  }
}

test "each route keeps teams apart" with scenarios {
  set_time_limit(5m)

  // An invitation is meant to work for whoever has its code.
  access_test.run(with_server, set_up_customer, [
    :shared_input("POST /teams/:team/members", "code"),
  ])
}

// This sends thousands of generated requests, and fails if one breaks a rule in `State.rules`,
// causes a panic or gets a 500.
test "no sequence of requests breaks a rule" (seed: request_search.Seed) with scenarios {
  request_search.run(with_server, seed, set_up_customer)
}

// This runs in two worlds, and Ann uploads in only one. Then Bo and a guest try every route, and
// the test fails if they're sent anything different.
test "nobody outside a team can tell that it has a field" with scenarios {
  set_time_limit(5m)
  two_worlds.run(with_server, worlds => {
    (ann, bo) = (sign_up("ann"), set_up_customer("bo").people[0])
    team = make_team(ann)
    _ = worlds.secretly(
      owner: ann,
      outsiders: [bo, anonymous()],
      () => upload(ann, "{team}/fields/thrust", "1 2"),
    )
  })
}

// The proofs in privacy.stet only cover GETs. This tries the writes too.
test "someone who has left a team can't tell what it has done since" with scenarios {
  set_time_limit(5m)
  two_worlds.run(with_server, worlds => {
    (ann, bo) = (sign_up("ann"), set_up_customer("bo").people[0])
    team = make_team(ann)
    seat = add_member(ann, team, bo)
    thrust = "{team}/fields/thrust"
    expect upload(bo, thrust, "1 2").status() == 201
    expect ann.delete(seat).status() == 204
    _ = worlds.secretly(owner: ann, outsiders: [bo], () => ask(ann, thrust, 8))
  })
}
