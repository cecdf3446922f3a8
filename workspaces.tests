test "commands and results reach the right records, past the pages that are missing" {
  var workspace = Workspace(2000, [false, true, false, true])
  expect workspace.values.size == 512 + 464
  workspace.apply(Run { span: Span(510, 514), width: 1, values: [1, 2, 3, 4] })
  workspace.apply(Run { span: Span(1023, 1025), width: 2, values: [5, 0, 6, 0] })
  workspace.run(:duplicate(Span(512, 514), 1998))
  workspace.run(:sum(Span(7, 7), 513))
  workspace.transfer(1023, 1536, 1)
  expect workspace.records(Span(512, 514)) == [3, 0]
  expect workspace.records(Span.single(1023)) == [4] and workspace.records(Span.single(1536)) == [1]
  expect workspace.records(Span(1998, 2000)) == [3, 4]
  expect workspace.keep_only([Span.single(1023), Span(1998, 2000)]) == [4, 3, 4]
}
