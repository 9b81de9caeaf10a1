import time

const now = time.Date { year: 2027, month: 1, day: 7 }.start_of_day()

fn archive_holding(id_holds: [Text]) -> Archive {
  hold_lines = id_holds.map(id => "hold <{id}>\n").join("")
  Archive.new(policy.parse("category news: 30 days\nfolder News: news\n{hold_lines}"))
}

fn news(id: Str, age: Duration?, links: [Text] = []) -> Message {
  header = Header { id, links, date: age.map(duration => now - duration) }
  Message { path: "News/cur/{id}", folder: "News", header }
}

fn verdict_alone(message: Message) -> Verdict {
  var archive = archive_holding([])
  id = archive.add(message)
  archive.verdict(id, now)
}

test "only a message that is known to have outlived its period is deleted" {
  expect verdict_alone(news("a", 24h * 30 + 1s)) is :delete(_)
  expect verdict_alone(news("a", 24h * 30)) is :not_expired
  expect verdict_alone(news("a", -1s)) is :future_date
  expect verdict_alone(news("a", none)) is :no_date
  expect verdict_alone(Message { ..news("a", 24h * 99), folder: "News/2020" }) is :no_category
}

test "a late reply brings all that it names under the hold" {
  var archive = archive_holding(["held"])
  _ = archive.add(news("held", 1h))
  other = archive.add(news("other", 24h * 99))
  expect archive.verdict(other, now) is :delete(_)

  _ = archive.add(news("late", 1s, ["held", "other"]))
  expect archive.verdict(other, now) == :held(:id("held"))
}

test "two replies to a message that isn't archived share a thread" {
  var archive = archive_holding(["first"])
  _ = archive.add(news("first", 1h, ["absent"]))
  second = archive.add(news("second", 24h * 99, ["absent"]))
  expect archive.verdict(second, now) == :held(:id("first"))
}

test "a hold covers every copy of its message" {
  var archive = archive_holding(["a"])
  original = archive.add(news("a", 24h * 99))
  duplicate = archive.add(Message { ..news("a", 24h * 99), path: "News/new/copy" })
  expect original != duplicate
  expect archive.verdict(each(original, duplicate), now) == :held(:id("a"))
}

test "a hold is matched by a message that has its ID or names it" {
  var archive = archive_holding(["a", "b", "typo"])
  _ = archive.add(news("a", 1h, ["b"]))
  expect archive.unmatched_id_holds.keys() == ["typo"]
}
