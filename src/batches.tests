test "the seed decides the racks" {
  request = each(Request.all)
  seed = each(0, -1, 1959, Int.max_value() - 1)
  expect deal(request, seed) == deal(request, seed)
  expect deal(request, seed) != deal(request, seed + 1)
}

test "a batch has every size of rack, and wants a record from every slot" {
  racks = deal(:saddest, each(0..20))
  for size in 1..=9 {
    expect racks.any(rack => rack.size == size)
    expect racks.any(rack => Request.saddest.wanted_slot(rack) == size - 1)
  }

  expect racks.any(rack => rack.size > 3 and rack.all(record => record.is_waltz))
  expect racks.any(rack => rack.size > 3 and rack.all(record => not record.is_waltz))
}
