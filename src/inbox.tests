import system { FakeDisk }
import tasks
import ./samples { email, stored }

with Fs, Disk, FileInfo, FileControl = FakeDisk.new()

fn mailbox_of(texts: [Str]) -> Text { texts.map(text => stored(email(1, "ann", text))).join("") }

// The texts that the inbox offers once this much time has passed.
fn offered(edit inbox: Inbox, after: Duration) -> List<Text> {
  _ = tasks.sleep(after)
  inbox.fetch(letter => letter.text != "spam").map(letter => letter.text)
}

test "the last message waits until the file is still, and then the file isn't read again" {
  var inbox = Inbox.new("in")
  io.save("in", mailbox_of(["one", "spam", "two"]))
  expect offered(edit inbox, 0s) == ["one"]
  expect offered(edit inbox, 1s) == []
  expect offered(edit inbox, 1s) == ["one", "two"]
  expect offered(edit inbox, 1h) == []

  io.save("in", mailbox_of(["three", "spam"]))
  expect offered(edit inbox, 0s) == ["three"]
}

test "half a line isn't taken for a whole one" {
  var inbox = Inbox.new("in")
  whole = mailbox_of(["Claim: c12"])
  io.save("in", whole.trim_end().trim_suffix("2"))
  expect offered(edit inbox, 0s) == [] and offered(edit inbox, 30s) == []

  io.save("in", whole.trim_end())
  expect offered(edit inbox, 0s) == [] and offered(edit inbox, 1m) == ["Claim: c12"]
}

test "a Content-Length can't hide the next message" {
  var inbox = Inbox.new("in")
  rest = mailbox_of(["two"])
  io.save("in", stored("Content-Length: {rest.size + 4}\n\none\n") + rest + mailbox_of(["spam"]))
  expect offered(edit inbox, 0s) == ["one", "two"]
}

test "an empty file has no mail, and a missing or a foreign one is reported" {
  var inbox = Inbox.new("in")
  expect offered(edit inbox, 0s) fails io.Error { reason: :missing, .. }
  io.save("in", "")
  expect offered(edit inbox, 0s) == []
  io.save("in", "shopping list\n")
  expect offered(edit inbox, 0s) fails NotAMailbox { .. }
}

test "however long the host stalls with the lock, and wherever, only whole messages are offered" {
  var inbox = Inbox.new("in"), host = io.open_appender("in")
  whole = mailbox_of(["one\ntwo", "three\nfour"])
  written = each(0..=whole.size)
  host.add(whole[..written])
  for pause in [0s, 2s, 1h] {
    texts = offered(edit inbox, pause) catch io.Error { reason: :busy, .. } { [] }
    expect texts.all(text => text == "one\ntwo" or text == "three\nfour")
  }

  host.add(whole[written..])
  _ = take host
  texts = offered(edit inbox, 0s) + offered(edit inbox, 2s)
  expect Set.of(texts).keys() == ["one\ntwo", "three\nfour"]
}
