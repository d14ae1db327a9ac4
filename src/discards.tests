import ./samples { event, tally_of }

fn Discards.add_run(edit self, host: Str, severity: Severity, counted: Tally) {
  @add(Run { message: event(host, severity, "x").message, tally: counted })
}

fn Discards.tallies(self, host: Str) -> List<Tally> {
  @by_host.all().under(host).values().map(discard => discard.tally)
}

test "runs share a tally if they have the same host, day and severity" {
  var discards = Discards()
  discards.add_run("a", :debug, tally_of(2, 30, 40))
  discards.add_run("a", :debug, tally_of(3, 10, 20))
  discards.add_run("a", :info, tally_of(1, 50, 50))
  discards.add_run("a", :debug, tally_of(1, 86_400, 86_400))
  discards.add_run("b", :debug, tally_of(1, 60, 60))
  expect discards.tallies("a")
    == [tally_of(5, 10, 40), tally_of(1, 50, 50), tally_of(1, 86_400, 86_400)]
}

test "a full record forgets the stalest hosts, and keeps their counts and times" {
  var discards = Discards()
  for second, host in ["a", "b", "c", "a"] {
    discards.add_run(host, :debug, tally_of(2, second, second))
  }

  discards.shrink_to(row_overhead + 1)
  expect discards.by_host.size() == 1 and discards.tallies("a") == [tally_of(4, 0, 3)]
  expect discards.unattributed.all().values().map(discard => discard.tally) == [tally_of(4, 1, 2)]
}
