test "in 2 GB, the shares are those that the budget lists" {
  shares = [work_share(), cache_share, body_share(), lines_share(), crowd_share]
  expect shares.map(bytes => bytes >> 20) == [512, 512, 256, 128, 125]
}
