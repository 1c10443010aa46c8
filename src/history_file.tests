test "line endings, spaces, blank lines and a byte-order mark are allowed" {
  samples = read("\u{feff}3.3\r\n\r\n  -2 \n3.3", max_samples: 3).samples
  expect samples.map(sample => numbers.text_of(sample)) == ["3.3", "-2", "3.3"]
}

test "only the readings whose value changes are counted as rounded" {
  contents = read("1e-22\n\n1e-21\n0e-30\n-1.6e-21\n2.000e-21", max_samples: 9)
  expect contents == Contents { samples: [0, 1, 0, -2, 2], rounded: 2 }
}

test "a bad line is named" {
  expect read("1\n\n2,3\n", max_samples: 9) fails e
    and e.public_message() == "line 3 isn't a number"
}

expect read(" \n\n", max_samples: 9) fails error.Error { status: 400, .. }
expect read("1\n2\n3", max_samples: 2) fails error.Error { status: 413, .. }
