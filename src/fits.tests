expect view(8, :waiting).cells("volts", none)
  == ["volts", "8", "waiting", "", "", "", "", "", "", ""]

expect view(8, :waiting).cells("volts", Range { low: -numbers.one, high: 0 })
  == ["volts", "8", "waiting", "", "", "", "", "", "-1", "0"]
