// Asking for fits, and keeping them up to date with the samples.
import tasks
import server/scenarios { Reply, kill, set_disk_fault, start, wait }
import ../firmware
import ../main { with_server }
import ../state
import ./steps { add_fitted, add_member, ask, fitted, make_team, sign_up, upload }

test "a fit is found in the background, and kept until it's deleted" with scenarios {
  with_server(() => {
    ann = sign_up("ann")
    volts = "{make_team(ann)}/fields/volts"
    expect ask(ann, volts, 2).status() == 404
    _ = upload(ann, volts, "0 0.2 9.9 10.1 19.8 20 29.7 29.9")
    for width in [-1, 0, 33] { expect ask(ann, volts, width).status() == 400 }

    asked = ask(ann, volts, 2)
    expect asked.status() == 202 and asked.body == `{"width":2,"status":"waiting"}`
    expect ask(ann, volts, 32).status() == 202 and ask(ann, volts, 1).status() == 202
    expect fitted(ann, volts, 32) == "0.1 0 0"
    expect fitted(ann, volts, 1) == "19.8 5.05 5.05"
    expect fitted(ann, volts, 2) == "9.9 0.1 0.1"

    kill()
    start([])
    again = ask(ann, volts, 2)
    expect again.status() == 200
    expect again.body
      == `{"width":2,"status":"done","scale":"9.9","offset":"0.1","worst_error":"0.1","optimal":true,"error_lower_bound":"0.1"}`
    expect ann.get(volts).json_at("fits.1") == again.body

    expect ann.delete("{volts}/fits/2").status() == 204
    expect ann.get("{volts}/fits/2").status() == 404
  })
}

test "an upload withdraws a fit, and the next one holds the new samples too" with scenarios {
  with_server(() => {
    ann = sign_up("ann")
    volts = "{make_team(ann)}/fields/volts"
    add_fitted(ann, volts, "1 2 3", width: 8)
    expect fitted(ann, volts, 8) == "1 1 0"
    expect upload(ann, volts, "-0.5").text_at("fits.0.status") == "waiting"
    expect fitted(ann, volts, 8) == "0.5 -0.5 0"
  })
}

test "a fit is for the rounded samples, and only an upload's reply has its count" with scenarios {
  with_server(() => {
    ann = sign_up("ann")
    team = make_team(ann)
    volts = "{team}/fields/volts"
    expect upload(ann, volts, "0 1.0000000000000000000004 2 2.9999999999999999999996").body
      == `{"name":"volts","samples":4,"min":"0","max":"3","fits":[],"rounded":2}`
    _ = ask(ann, volts, 2)
    expect fitted(ann, volts, 2) == "1 0 0"
    expect ann.get("{volts}/fits/2").text_at("optimal") == "true"

    again = upload(ann, volts, "1")
    expect again.int_at("samples") == 5 and again.int_at("rounded") == 0
    for path in [volts, "{team}/fields"] { expect not ann.get(path).contains("rounded") }
  })
}

test "a fit takes in every upload, wherever the batches of samples end" with scenarios {
  with_server(() => {
    ann = sign_up("ann")
    volts = "{make_team(ann)}/fields/volts"

    // Each upload begins with a sample that halves the scale.
    for (first, count, expected) in [
      ("8", state.batch_size - 1, "8 0 0"),
      ("4", 1, "4 0 0"),
      ("2", state.batch_size + 1, "2 0 0"),
      ("-1", 2 * state.batch_size, "1 -1 0"),
    ] {
      expect upload(ann, volts, first + " 0".repeat(count - 1)).status() == 201
      _ = ask(ann, volts, 8)
      expect fitted(ann, volts, 8) == expected
    }

    expect ann.get(volts).int_at("samples") == 4 * state.batch_size + 1
  })
}

test "whatever fails, a fit that was accepted gets done" with scenarios {
  with_server(() => {
    ann = sign_up("ann")
    volts = "{make_team(ann)}/fields/volts"
    _ = upload(ann, volts, "1 2 3")
    asked = simulate(() => {
      reply = ask(ann, volts, 8)
      wait(1s)
      reply
    })

    if asked.end is not :status(202) { _ = ask(ann, volts, 8) }
    expect fitted(ann, volts, 8) == "1 1 0"
  })
}

test "a fit is for the final history, however colleagues' requests overlap" with scenarios {
  with_server(() => {
    (ann, bo) = (sign_up("ann"), sign_up("bo"))
    team = make_team(ann)
    _ = add_member(ann, team, bo)
    volts = "{team}/fields/volts"
    _ = upload(ann, volts, "1 2 3")

    // A search takes no simulated time, so search_jobs.tests has an upload during one.
    set_disk_fault(:slow(10ms))
    (delay, replaces_field) = (4ms * each(0..6), each(false, true))
    _ = tasks.all(
      () => ask(ann, volts, 8),
      () => {
        _ = tasks.sleep(delay)
        if replaces_field { expect bo.delete(volts).status() == 204 }
        expect upload(bo, volts, "-0.5 1 3").status() == 201
        if replaces_field { _ = ask(bo, volts, 8) }
      },
    )

    expect fitted(ann, volts, 8) == "0.5 -0.5 0"
  })
}

// Returns each code that firmware may give a value, in 32-bit or 64-bit floats.
fn codes_in_floats(fit: Reply, value: Str) -> List<F64> {
  (scale, offset) = (fit.text_at("scale"), fit.text_at("offset"))
  firmware.codes_in_f32(value, scale, offset) + firmware.codes_in_f64(value, scale, offset)
}

test "a range's ends don't overflow in floats" with scenarios {
  with_server(() => {
    ann = sign_up("ann")
    level = "{make_team(ann)}/fields/level"
    add_fitted(ann, level, "4.9 5.1", width: 2, range: "1 9")
    fit = ann.get("{level}/fits/2")
    expect codes_in_floats(fit, "1").all(code => code == 0.0)
    expect codes_in_floats(fit, "9").all(code => code == 2.0)
  })
}

test "samples don't overflow in floats, when there's one more than there are codes" with scenarios {
  with_server(() => {
    ann = sign_up("ann")
    count = "{make_team(ann)}/fields/count"
    samples = List.filled_by(257, at => "{at}")
    add_fitted(ann, count, samples.join(" "), width: 8)
    fit = ann.get("{count}/fits/8")
    expect fit.text_at("worst_error") == "0.5" and fit.text_at("optimal") == "true"
    for sample in samples {
      expect codes_in_floats(fit, sample).all(code => 0.0 <= code <= 255.0)
    }
  })
}
