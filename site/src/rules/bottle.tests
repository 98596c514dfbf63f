test "time is added for each full batch of rolls, and doesn't compound" {
  adjustment = Adjustment { percent: 15, per_rolls: 5 }
  expect [0, 4, 5, 9, 10].map(rolls => adjustment.percent_after(rolls)) == [0, 0, 15, 15, 30]
}

expect lengthened(450, 0) == 450
expect lengthened(450, 20) == 540
expect lengthened(450, 15) == 518
