expect view(8, :waiting).cells("volts") == ["volts", "8", "waiting", "", "", "", "", ""]
