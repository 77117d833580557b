test "a figure goes to the nearest multiple, and a half goes up" {
  (figure, step, expected) = each(
    (5269, 100, 5300),
    (565, 100, 600),
    (5834, 100, 5800),
    (1850, 100, 1900),
    (1849, 100, 1800),
    (1950, 100, 2000),
    (1800, 100, 1800),
    (0, 100, 0),
    (49, 100, 0),
    (1, 2, 2),
    (7, 5, 5),
    (8, 5, 10),
    (5834, 1, 5834),
    (499_999, 1_000_000, 0),
    (500_000, 1_000_000, 1_000_000),
  )
  expect nearest(figure, step) == expected
}

test "a figure for all farms goes up instead, just if it would be below the farms seen" {
  (figure, farms_seen, step, expected) = each(
    (140, 99, 100, 100),
    (140, 100, 100, 100),
    (140, 101, 100, 200),
    (140, 140, 100, 200),
    (150, 7, 100, 200),
    (200, 200, 100, 200),
    (140, 140, 1, 140),
    (7, 7, 1_000_000, 1_000_000),
  )
  expect covering(figure, farms_seen, step) == expected
}
