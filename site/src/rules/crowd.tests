test "the line is in order of arrival, until someone is waved forward" {
  var crowd = Crowd {}
  crowd.put(:bruno, :waiting(5, 5))
  crowd.put(:luna, :waiting(2, 2))
  crowd.put(:tango, :waiting(6, 6))
  crowd.put(:dotty, :due(9))
  expect crowd.line() == [Fish.luna, Fish.bruno, Fish.tango]

  crowd.wave_forward(:tango)
  crowd.wave_forward(:dotty)
  expect crowd.line() == [Fish.tango, Fish.luna, Fish.bruno]

  // Jumping the line doesn't give a traveler more patience.
  expect crowd.place(:tango) is :waiting(6, _)
}

test "locals wait, travelers leave, and the wary only stay to watch" {
  waiting = Place.waiting(3, 3)
  expect waiting.next(:tango, true, 9) == waiting
  expect waiting.next(:tango, true, 10) == :gone(:impatient, 10)
  expect waiting.next(:bruno, true, 47) == waiting
  expect waiting.next(:bruno, true, 48) == :gone(:closed, 48)
  expect waiting.next(:bruno, false, 9) == waiting
  expect waiting.next(:bruno, false, 10) == :gone(:distrustful, 10)
}
