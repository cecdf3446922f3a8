test "a set counts each record once, until it's cleared" {
  var set = RecordSet(300)
  for _ in 0..2 {
    set.add_all([Span(5, 6), Span(3, 200), Span(299, 300), Span(199, 201), Span(250, 250)])
    for record in [2, 3, 2] { set.add(record) }
    expect set.size == 200
    set.clear()
    expect set.size == 0
  }
}
