test "each routine keeps one address as the table grows" {
  var routines = Routines.new(), addresses = List<Int>()
  for pass in 0..2 {
    for number in 0..2000 {
      steps =
        List.filled_by(1 + number % 5, at => Step { offset: 100 * at, body: u64(2 * number + 1) })
      extent = Extent { count: number, last_word: 1000 * number }
      address = routines.add(steps.map(step => step.moved(pass)), extent)
      if pass == 0 { addresses.push(address) }
      expect address == addresses[number] and routines.count == addresses.size
      expect routines.steps(address) == steps and routines.extent(address) == extent
    }
  }
}
