test "line endings, spaces, blank lines and a byte-order mark are allowed" {
  samples = read("\u{feff}3.3\r\n\r\n  -2 \n3.3", max_samples: 3)
  expect samples.map(sample => numbers.text_of(sample)) == ["3.3", "-2", "3.3"]
}

test "a bad line is named" {
  expect read("1\n\n2,3\n", max_samples: 9) fails e
    and e.public_message() == "line 3 isn't a number"
}

expect read(" \n\n", max_samples: 9) fails error.Error { status: 400, .. }
expect read("1\n2\n3", max_samples: 2) fails error.Error { status: 413, .. }
