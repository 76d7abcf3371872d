expect amount(0.0, :apparent, :rounded) == "0 B"
expect amount(1023.0, :apparent, :rounded) == "1023 B"
expect amount(1536.0, :allocated, :rounded) == "1.50 KiB"
expect amount(12.34 * 2.0.powi(40), :allocated, :rounded) == "12.3 TiB"
expect amount(2.0.powi(73), :apparent, :rounded) == "8192 EiB"
expect amount(999.0, :files, :rounded) == "999"
expect amount(123_456_789.0, :files, :rounded) == "123M"
expect amount(123_456_789.0, :files, :plain) == "123456789"

test "a range is rounded outward" {
  estimate = Estimate { value: 1500.0, low: 1499.0, high: 1501.0, doubt: none }
  expect with_range(estimate, :files, :rounded) == "1.50k (1.49-1.51)"
  expect with_range(estimate, :files, :plain) == "1500 (1499-1501)"
  expect with_range(Estimate { ..estimate, high: none }, :files, :rounded) == "1.50k (1.49-?)"
}

expect [59.9s, 61s, 7384s].map(duration) == ["59s", "1m01s", "2h03m"]

expect name("café/a b") == "café/a b"
expect name([0x61, 0xff, 0x0a, 0x1b, 0x5c]) == `a\xff\x0a\x1b\x5c`

test "no name holds a control character once it's escaped" (bytes: List<u8>) {
  expect name(bytes).bytes.all(byte => byte >= 0x20 and byte != 0x7f)
}
