// Adding samples to a field's history.
import multipart
import tasks
import server/scenarios { move_clock, power_loss, start, stored_rows }
import ../main { with_server }
import ./steps { make_team, send_form, sign_up, upload }

test "uploads add up to a history, and a bad one adds nothing" with scenarios {
  with_server(() => {
    ann = sign_up("ann")
    team = make_team(ann)
    volts = "{team}/fields/volts"
    expect upload(ann, volts, "3.3 3.1").status() == 201
    expect upload(ann, volts, "9 oops").text_at("message") == "line 2 isn't a number"
    expect upload(ann, "{team}/fields/=cmd", "1").status() == 400
    expect ann.post("{volts}/samples", `{}`).status() == 415
    expect upload(ann, volts, "2.95").status() == 201

    power_loss()
    start([])
    expect ann.get(volts).body == `{"name":"volts","samples":3,"min":"2.95","max":"3.3","fits":[]}`
    expect ann.get("{team}/fields").int_at("fields.size") == 1

    expect ann.delete(volts).status() == 204
    expect ann.get(volts).status() == 404
    expect stored_rows("batches").is_empty()
  })
}

test "an upload's reply counts the readings that were rounded, and shows the samples"
    with scenarios {
  set_time_limit(120s)
  with_server(() => {
    ann = sign_up("ann")
    team = make_team(ann)
    (one_unit, two_units) = ("0.000000000000000000001", "0.000000000000000000002")
    largest = "999999999999999.999999999999999999999"

    // Each file, with its `samples`, `rounded`, `min` and `max`.
    cases: List<(Text, Text)> = [
      ("1 0.5 6.123233995736766e-17 -0.5 -1", "5 1 -1 1"),
      (
        "6.123233995736766e-17 1.234567890123456789e-04",
        "2 2 0.000000000000000061232 0.000123456789012345679",
      ),
      ("5e-22", "1 1 0 0"),
      ("5.0000000001e-22", "1 1 {one_unit} {one_unit}"),
      ("1.5e-21", "1 1 {two_units} {two_units}"),
      ("2.5e-21", "1 1 {two_units} {two_units}"),
      ("-1.5e-21", "1 1 -{two_units} -{two_units}"),
      ("-5e-324 1e-99999999999999999999", "2 2 0 0"),
      ("3.30000000000000000000000000 1e-21", "2 0 {one_unit} 3.3"),
      ("1 {largest}4", "2 1 1 {largest}"),
    ]

    for at, (readings, expected) in cases {
      reply = upload(ann, "{team}/fields/f{at}", readings)
      expect reply.status() == 201
      shown = ["samples", "rounded", "min", "max"].map(name => reply.text_at(name))
      expect shown.join(" ") == expected
    }
  })
}

test "a reading that rounds up to 16 digits refuses its whole file" with scenarios {
  with_server(() => {
    ann = sign_up("ann")
    volts = "{make_team(ann)}/fields/volts"
    reply = upload(ann, volts, "1 999999999999999.9999999999999999999995")
    expect reply.status() == 400 and reply.text_at("error") == "bad_sample"
    expect reply.text_at("message") == "line 2 has more than 15 digits before the point"
    expect ann.get(volts).status() == 404 and stored_rows("batches").is_empty()
  })
}

test "samples that are sent as text beside a file aren't dropped in silence" with scenarios {
  with_server(() => {
    ann = sign_up("ann")
    volts = "{make_team(ann)}/fields/volts"
    file: multipart.Part = :file("samples", "log.txt", "text/plain", "1")
    expect send_form(ann, volts, [file, :field("samples", "2\n3")]).status() == 400
    expect ann.get(volts).status() == 404
  })
}

test "whatever parts a form has, all of its samples are kept or none" with scenarios {
  set_time_limit(120s)
  with_server(() => {
    ann = sign_up("ann")
    team = make_team(ann)

    // Each kind of part, and how many samples its sender would expect it to add.
    kinds: List<(multipart.Part, Int)> = [
      (:file("samples", "log.txt", "text/plain", "1"), 1),
      (:file("more", "more.txt", "text/plain", "2"), 1),
      (:field("samples", "3"), 1),
      (:field("submit", "Upload"), 0),
    ]

    for i, first in kinds {
      for j, second in kinds {
        field = "{team}/fields/f{i}_{j}"
        reply = send_form(ann, field, [first.0, second.0])
        if reply.status() == 201 {
          expect ann.get(field).int_at("samples") == first.1 + second.1
        } else {
          expect reply.status() == 400 and ann.get(field).status() == 404
        }
      }
    }

    // A browser's button doesn't get in the way.
    expect send_form(ann, "{team}/fields/volts", [kinds[0].0, kinds[3].0]).status() == 201
  })
}

// This runs many times, each with a different crash or disk fault, and another order of events.
test "whatever fails, an upload is kept whole or not at all, and a retry doesn't repeat it"
    with scenarios {
  with_server(() => {
    ann = sign_up("ann")
    volts = "{make_team(ann)}/fields/volts"
    expect upload(ann, volts, "0 0 0").status() == 201
    clients = ["a", "b"].map(key => ann.with_header("idempotency-key", key))
    replies = simulate(() => tasks.map(clients, client => upload(client, volts, "1 2 3")))

    saved = ann.get(volts).int_at("samples")
    expect saved % 3 == 0 and saved >= 3 + 3 * replies.count(reply => reply.end is :status(201))

    // The reply to a form isn't kept, so a repeat of one that was saved is told just that.
    repeats = clients.map(client => upload(client, volts, "1 2 3")).filter(it => it.status() != 201)
    expect repeats.size == saved / 3 - 1
    expect repeats.all(reply => reply.text_at("error") == "already_done")
    expect ann.get(volts).int_at("samples") == 9
  })
}

test "an idempotency key stops a repeat for 24 hours, even across a crash, and then is forgotten"
    with scenarios {
  with_server(() => {
    ann = sign_up("ann")
    volts = "{make_team(ann)}/fields/volts"
    keyed = ann.with_header("idempotency-key", "a")
    expect upload(keyed, volts, "1 2 3").status() == 201

    // A repeat doesn't make the key last any longer.
    for pause in [23h, 59m] {
      move_clock(pause)
      repeat = upload(keyed, volts, "1 2 3")
      expect repeat.status() == 409 and repeat.text_at("error") == "already_done"
      expect ann.get(volts).int_at("samples") == 3
      power_loss()
      start([])
    }

    move_clock(2m)
    expect upload(keyed, volts, "1 2 3").int_at("samples") == 6
  })
}
