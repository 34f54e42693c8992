test "a parasite moves from one customer to one cleaner" {
  var books = Parasites()
  books.infest(:bruno, 5)
  books.infest(:dotty, 3)
  if books.on(:bruno) > 0 { books.eat(:nori, :bruno) }
  expect books.on(:bruno) == 4 and books.on(:dotty) == 3
  expect books.eaten_by(:nori) == 1 and books.eaten_by(:pip) == 0
}

test "a fish fills up with parasites, and the shrimp take half" {
  var books = Parasites()
  books.infest(:luna, 9)
  books.infest(:luna, 9)
  books.visit_shrimp(:luna)
  expect books.hosts[Int(Fish.luna)] == Host { carried: 6, caught: 12, eaten_elsewhere: 6 }
}
