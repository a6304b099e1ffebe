import /tests/gym { at_ms }

test "a whistle is taken from 1 s before the latest frame up to that frame" {
  var whistles = Whistles()
  expect whistles.add(at_ms(0), latest: none) fails :before_any_frame
  expect whistles.add(at_ms(2000) - 1us, latest: at_ms(3000)) fails :too_early
  expect whistles.add(at_ms(3000) + 1us, latest: at_ms(3000)) fails :too_late
  expect whistles == Whistles()

  whistles.add(at_ms(each(2000, 3000)), latest: at_ms(3000))
}

test "the earliest whistle in play counts, whenever it was told" {
  var whistles = Whistles()
  whistles.add(at_ms(900), latest: at_ms(900))
  whistles.add(at_ms(1500), latest: at_ms(1500))
  expect whistles.first_in_play() is none

  whistles.start_play(at_ms(1000))
  whistles.add(at_ms(950), latest: at_ms(1600))
  whistles.add(at_ms(1200), latest: at_ms(1700))
  expect whistles.first_in_play() == Whistle { time: at_ms(1200), told: at_ms(1500) }
  expect whistles.before(at_ms(1200)) is none and whistles.before(at_ms(1201)) == at_ms(1200)
}
