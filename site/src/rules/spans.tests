fn span(from: Int, to: Int) -> Span { Span { from, to } }

expect span(0, 10).avoids(span(10, 20))
expect not span(0, 11).avoids(span(10, 20))
expect not span(0, 30).avoids(span(10, 20))

test "a span passes over gaps that are too short, in whatever order they're listed" {
  busy = [span(50, 60), span(0, 10), span(19, 40)]
  expect first_gap(span(5, 15), busy) == span(40, 50)
  expect first_gap(span(5, 14), busy) == span(10, 19)
  expect first_gap(span(5, 16), busy) == span(60, 71)
}

test "a pattern weaves between the spans of another" {
  minutely = [span(0, 20), span(60, 70), span(120, 140)]
  expect first_fit(minutely, 0, minutely) == 20
  expect first_fit(minutely, 41, minutely) == 80
  expect first_fit(minutely, 7, []) == 7
}
