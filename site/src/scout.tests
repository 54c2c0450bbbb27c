test "the scout finds deals, and they can be won" {
  found = search(1, 400)
  expect not found.is_empty() and found.all(deal => solver.can_land(deal))
}
