expect Rate.read("2.5G") == Rate { bits_per_second: 2_500_000_000 }
expect Rate.read("64000") == Rate { bits_per_second: 64_000 }
expect BufferSize.read("1.5MB") == BufferSize { bytes: 1_500_000 }
expect BufferSize.read("0.125KiB") == BufferSize { bytes: 128 }
expect BufferSize.read("0") == BufferSize { bytes: 0 }
expect TimeSpan.read("1.0000000000000000000000s") == TimeSpan { ns: 1_000_000_000 }
expect "{TimeSpan { ns: 1_050_000 }}" == "1.05ms"
expect "{Rate { bits_per_second: 100_000_000_000 }}" == "100G"

test "an amount that's unclear, inexact or out of range is refused" {
  expect Rate.read(each("", "G", "0", "-1G", "1.5", "1.2.3G", "100GB", "1 G", "9223373T")) is none
  expect BufferSize.read(each("1M", "1Mb", "0.1KiB", "9223372036854775808")) is none
  expect TimeSpan.read(each("10", "0s", "0.5ns", "9223372036.854775808s")) is none
}

test "a limit is any whole number above 0" {
  expect Limit.read(each("7", "007", "+7")) == Limit.at_most(7)
  expect Limit.read("9".repeat(30)) == Limit.all
  expect Limit.read(each("", "+", "0", "0".repeat(30), "-1", "1.5", "1k", "1,000", " 1", "ten"))
    is none
}

test "what's written reads back the same" (amount: Positive) {
  expect Rate.read("{Rate { bits_per_second: amount }}") == Rate { bits_per_second: amount }
  expect TimeSpan.read("{TimeSpan { ns: amount }}") == TimeSpan { ns: amount }
}

test "any text is read or refused" (text: Text) { _ = BufferSize.read(text) }
