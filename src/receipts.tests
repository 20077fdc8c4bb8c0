test "a range is confirmed only by the receipts of all its packets" {
  receipts = Receipts.new()
  var receipt = u64(0)
  for number in 5..=9 { receipt ^= receipts.for_packet(number) }
  range = AckRange { first: 5, last: 9, receipt }
  expect receipts.confirms(range)

  without_one = receipt ^ receipts.for_packet(each(5..=9))
  expect not receipts.confirms(AckRange { ..range, receipt: without_one })
  expect not receipts.confirms(AckRange { ..range, first: 4 })
  expect not receipts.confirms(AckRange { ..range, last: 10 })
  expect not Receipts.new().confirms(range)
}
