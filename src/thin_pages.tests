import ./model { fix }

fn page_of(times: [Second], next: Second?) -> Page {
  Page { readings: times.map(time => fix(time, 0)), next }
}

test "thin pages are joined up to a full one, and can be read from any second in them" {
  var thin = ThinPages()
  thin.offer(10, page_of([10, 12], 14), 4, true)
  thin.offer(14, page_of([], 18), 4, false)
  thin.offer(18, page_of([19, 21], 22), 4, false)
  thin.offer(22, page_of([22], none), 4, true)
  expect thin.size() == 2 and thin.get(9) is none
  expect thin.get(11) == page_of([12, 19, 21], 22)
  expect thin.get(23) == page_of([], none)

  thin.forget_before(22)
  expect thin.get(21) is none and thin.get(22) == page_of([22], none)
}

test "a page isn't kept if it's cheap to read again, or if there's no room for it" {
  var thin = ThinPages()
  thin.offer(0, page_of([0, 1, 2], 4), 4, true)
  thin.offer(4, page_of([], 8), 4, false)
  expect thin.size() == 0
}
