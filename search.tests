test "a budget bounds the queue, however many marks each run visits" {
  var search = Search.new(3, 10)
  while search.can_run() {
    var path = search.next_plan().steps
    path.grow_to(1000, Step { mark: "write" })
    search.record(path)
  }

  expect search.runs == 10 and not search.is_complete()
  expect search.forks.size == 10 and search.names.texts == ["write"]
}
