import ./helpers { set_of }

fn merged(lines: [Str]) -> Template {
  words = log.split(lines[0])
  var template = Template.new(0, words, :spaced(words.size), footprints: [])
  for line in 1..lines.size { template.merge(line, log.split(lines[line])) }
  template
}

test "a template shows how it looked after each line" {
  template = merged(["job 1 ok", "job 2 ok", "job 3 failed", "job none ok"])
  expect [1, 2, 3, 4].map(lines_read => template.text(lines_read))
    == ["job 1 ok", "job <#> ok", "job <#> <*>", "job <*> <*>"]
  expect template.count(0) == 0 and template.count(3) == 3
}

test "a wildcard remembers the first line that differed" {
  template = merged(["job ok", "job ok", "job failed", "job lost"])
  expect template.slots.map(slot => slot.differs_at) == [none, 2]
}

test "a score leaves out the positions where both sides are numbers" {
  template = merged(["10:01 job 1 ok"])
  expect template.score(log.split("10:02 job 1 failed"), 1) == Score { same: 1, compared: 2 }
  expect template.score(log.split("10:02 job none ok"), 1) == Score { same: 2, compared: 3 }
  expect template.score(log.split("10:02 7 1 8"), 1) == Score { same: 0, compared: 2 }
}

test "a wildcard earns no points, from the line after the one that made it" {
  template = merged(["job ok", "job failed"])
  expect template.score(["job", "ok"], 1).percent() == 100
  expect template.score(["job", "ok"], 2).percent() == 50
}

test "a percentage is rounded down, and is full if there's nothing to compare" {
  expect Score { same: 2, compared: 3 }.percent() == 66
  expect Score { same: 0, compared: 0 }.percent() == 100
}

test "a protected word keeps a line out, whichever side has it" {
  protected = set_of(["ok", "500"])
  bar = Bar { kind: :word, name: "ok", rival: "failed", position: 1 }
  expect merged(["job ok"]).conflict(["job", "failed"], protected, Set()) == bar
  expect merged(["job failed", "job lost"]).conflict(["job", "ok"], protected, Set()) == bar
  expect merged(["GET 200"]).conflict(["GET", "500"], protected, Set())
    == Bar { ..bar, name: "500", rival: "200" }
  expect merged(["job ok"]).conflict(["task", "ok"], protected, Set()) is none
}
