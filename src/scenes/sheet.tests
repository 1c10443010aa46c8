// Downloading the fits, in full or shortened with `digits`.
import tasks
import server/scenarios { anonymous, set_disk_fault, stored_rows }
import ../main { with_server }
import ../state
import ./steps { add_fitted, add_member, ask, fitted, make_team, rows, set_range, sign_up, upload }

test "the sheet has each of the team's fits, with every digit" with scenarios {
  with_server(() => {
    ann = sign_up("ann")
    team = make_team(ann)
    (volts, cold) = ("{team}/fields/volts", "{team}/fields/cold")
    _ = upload(ann, volts, "0 0.2 9.9 10.1 19.8 20 29.7 29.9")
    _ = upload(ann, cold, "-40.000000000000000000001 -39")
    for (field, width) in [(volts, 12), (volts, 2), (cold, 2)] {
      _ = ask(ann, field, width)
      _ = fitted(ann, field, width)
    }

    sheet = ann.get("{team}/fits.csv")
    expect sheet.header("content-type") == "text/csv; charset=utf-8"
    expect sheet.body.lines() == [
      "field,width,status,scale,offset,worst_error,optimal,error_lower_bound,range_min,range_max",
      "cold,2,done,1.000000000000000000001,-40.000000000000000000001,0,true,0,,",
      "volts,2,done,9.9,0.1,0.1,true,0.1,,",
      "volts,12,done,0.1,0,0,true,0,,",
    ]

    expect rows(ann, team, "?width=12") == ["volts,12,done,0.1,0,0,true,0,,"]
    expect ann.get("{team}/fits.csv?width=33").status() == 400
  })
}

test "digits shortens the sheet, and changes nothing that's stored" with scenarios {
  with_server(() => {
    ann = sign_up("ann")
    team = make_team(ann)
    level = "{team}/fields/level"
    add_fitted(ann, level, "4.9 5.1", width: 2, range: "1 9")
    add_fitted(ann, "{team}/fields/temp", "20 20.5 21 22", width: 9, range: "-40 125")
    stored = stored_rows()

    temp_row = "temp,9,done,0.5,-40,0,true,0,-40,125"
    expect rows(ann, team, "?digits=1") == ["level,2,done,3,2,0.1,true,0.1,1,9", temp_row]
    expect rows(ann, team, "?digits=17")[1] == temp_row
    expect rows(ann, team, "?digits=3") == ["level,2,done,2.67,2.33,0.1,true,0.1,1,9", temp_row]
    expect rows(ann, team, "?width=2&digits=3") == ["level,2,done,2.67,2.33,0.1,true,0.1,1,9"]

    expect stored_rows() == stored
    expect ann.get("{level}/fits/2").text_at("status") == "done"
    expect fitted(ann, level, 2) == "2.666672666666666666667 2.333327333333333333333 0.1"
    expect rows(ann, team)
      == ["level,2,done,2.666672666666666666667,2.333327333333333333333,0.1,true,0.1,1,9", temp_row]
  })
}

test "digits rounds only scales and offsets, and writes them as plain decimals" with scenarios {
  with_server(() => {
    ann = sign_up("ann")
    team = make_team(ann)
    (low, high) = ("1.475008600000000000001", "8.6")
    add_fitted(ann, "{team}/fields/a", "5000", width: 2, range: "1000 9000")
    add_fitted(ann, "{team}/fields/b", "-0.005", width: 2, range: "-0.009 -0.001")
    add_fitted(ann, "{team}/fields/c", "5", width: 2, range: "2.0001 7.9999")
    add_fitted(ann, "{team}/fields/d", "4.9 5.1", width: 2, range: "{low} {high}")
    add_fitted(ann, "{team}/fields/e", "0 1.2345", width: 2, range: "0 1")
    expect fitted(ann, "{team}/fields/c", 2) == "1.999938666600000000001 3.000061333399999999999 0"
    expect fitted(ann, "{team}/fields/d", 2) == "2.35 2.65 0.1"

    expect rows(ann, team, "?digits=3")[2] == "c,2,done,2,3,0,true,0,2.0001,7.9999"
    expect rows(ann, team, "?digits=2") == [
      "a,2,done,2700,2300,0,true,0,1000,9000",
      "b,2,done,0.0027,-0.0077,0,true,0,-0.009,-0.001",
      "c,2,done,2,3,0,true,0,2.0001,7.9999",
      "d,2,done,2.4,2.6,0.1,true,0.1,{low},{high}",
      "e,2,done,0.62,0,0.0055,false,0,0,1",
    ]
  })
}

test "a shortened row holds its samples and its range, and tells its own error" with scenarios {
  with_server(() => {
    ann = sign_up("ann")
    team = make_team(ann)
    add_fitted(ann, "{team}/fields/level", "5", width: 2, range: "1.6 8.4")

    // The sample that's furthest off is in the second batch, and isn't the lowest or the highest.
    ticks = "{team}/fields/ticks"
    add_fitted(ann, ticks, "0 ".repeat(state.batch_size) + "3.1 4.65", width: 2)
    expect fitted(ann, ticks, 2) == "1.55 0 0"
    add_fitted(ann, "{team}/fields/year", "1234", width: 2)
    expect fitted(ann, "{team}/fields/year", 2) == "1 1234 0"

    expect rows(ann, team, "?digits=1&width=2") == [
      "level,2,done,2.3,2.7,0,true,0,1.6,8.4",
      "ticks,2,done,2,0,0.9,false,0,,",
      "year,2,done,1,1234,0,true,0,,",
    ]
  })
}

test "a halved scale is only exact with all of its digits" with scenarios {
  with_server(() => {
    ann = sign_up("ann")
    team = make_team(ann)
    add_fitted(ann, "{team}/fields/percent", "0 100", width: 16, range: "0 100")
    expect rows(ann, team, "?digits=3") == ["percent,16,done,0.00305,0,0.00035,false,0,0,100"]
    expect rows(ann, team, "?digits=11") == ["percent,16,done,0.0030517578125,0,0,true,0,0,100"]
  })
}

test "a shortened row keeps the digits that its margin needs" with scenarios {
  with_server(() => {
    ann = sign_up("ann")
    team = make_team(ann)
    add_fitted(ann, "{team}/fields/temp", "20 21 22.5", width: 2, range: "-40 125")
    expect rows(ann, team, "?digits=4") == ["temp,2,done,41.5001,-20.2501,1.25,true,1.25,-40,125"]
  })
}

test "digits leaves a waiting row as it is" with scenarios {
  with_server(() => {
    ann = sign_up("ann")
    team = make_team(ann)
    noise = "{team}/fields/noise"
    _ = upload(ann, noise, "0.3 -0.7")
    _ = set_range(ann, noise, "-8.125", "8.125")

    set_disk_fault(:slow(1s))  // The fit waits until its answer has been saved.
    _ = ask(ann, noise, 16)
    expect rows(ann, team, "?digits=2") == ["noise,16,waiting,,,,,,-8.125,8.125"]
  })
}

test "a shortened row is for one history, while a colleague uploads" with scenarios {
  with_server(() => {
    (ann, bo) = (sign_up("ann"), sign_up("bo"))
    team = make_team(ann)
    _ = add_member(ann, team, bo)
    volts = "{team}/fields/volts"
    add_fitted(ann, volts, "0 1.1", width: 2)
    expect fitted(ann, volts, 2) == "1.1 0 0"

    set_disk_fault(:slow(10ms))
    (_, seen) = tasks.all(
      () => upload(bo, volts, "2.2"),
      () => List.filled_by(20, _ => {
        _ = tasks.sleep(5ms)
        rows(ann, team, "?digits=1").join("")
      }),
    )

    var versions = seen
    versions.dedup()
    expect versions == [
      "volts,2,done,1,0,0.1,false,0,,",
      "volts,2,waiting,,,,,,,",
      "volts,2,done,1,0,0.2,false,0,,",
    ]
  })
}

test "digits has to be from 1 to 17, and is no way into another team" with scenarios {
  with_server(() => {
    (ann, bo) = (sign_up("ann"), sign_up("bo"))
    team = make_team(ann)
    for digits in ["0", "18", "-1", "2.5", "few", "", "99999999999999999999"] {
      expect ann.get("{team}/fits.csv?digits={digits}").status() == 400
    }

    expect rows(ann, team, "?width=&digits=3").is_empty()
    expect bo.get("{team}/fits.csv?digits=3").status() == 404
    expect anonymous().get("{team}/fits.csv?digits=3").status() == 401
  })
}
