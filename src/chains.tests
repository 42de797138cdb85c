test "a limit on the stake lets any number of papers move" {
  expect Limit.stake(2).allows(Cost { stake: 2, moved: 1000 })
  expect not Limit.stake(2).allows(Cost { stake: 3, moved: -1000 })
}

test "a limit on moves lets no more be left out, and gives way to a chain that leaves out less" {
  expect Limit.moved(2).allows(Cost { stake: 0, moved: 2 })
  expect not Limit.moved(2).allows(Cost { stake: 0, moved: 3 })
  expect not Limit.moved(2).allows(Cost { stake: 1, moved: -1000 })
  expect Limit.moved(2).allows(Cost { stake: -1, moved: 1000 })
}
