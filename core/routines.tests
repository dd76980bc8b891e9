test "each routine keeps one id as the table grows" {
  var routines = Routines.new(), ids = List<Int>()
  for pass in 0..2 {
    for number in 0..2000 {
      steps =
        List.filled_by(1 + number % 5, at => Step { offset: 100 * at, body: u64(2 * number + 1) })
      extent = Extent { count: number, last_word: 1000 * number }
      id = routines.add(steps.map(step => step.moved(pass)), extent)
      if pass == 0 { ids.push(id) }
      expect id == ids[number] and routines.count() == ids.size
      expect routines.steps(id) == steps and routines.extent(id) == extent
    }
  }
}
