import system { FakeDisk }
import ./samples { email, stored }

with Fs, Disk, FileInfo, FileControl = FakeDisk.new()

fn message(id: Int) -> Text { stored(email(id, "referee", "reply {id}")) }

// Delivers replies 2 and 3 to a mailbox that holds `contents`, and returns what it holds then.
fn after_delivery(contents: Str, attempt_at: Size?) -> Text {
  io.save("out", contents)
  var pending = Pending { mails: [2, 3].map(id => OutgoingMail { text: message(id) }), attempt_at }

  deliver("out", edit pending, noted => { expect noted.attempt_at == io.read("out").size })
  expect pending == Pending {}
  io.read_text("out")
}

test "replies go after what's there, on a new line" {
  expect after_delivery("", none) == message(2) + message(3)
  expect after_delivery(message(1), none) == message(1) + message(2) + message(3)
  expect after_delivery("From a@x\nhi", none) == "From a@x\nhi\n" + message(2) + message(3)
}

test "an attempt that was cut short anywhere is finished" {
  batch = message(2) + message(3)
  earlier = each("", message(1))
  for size in 0..=batch.size {
    expect after_delivery(earlier + batch[..size], earlier.size) == earlier + batch
    expect after_delivery(earlier + "\0".repeat(size), earlier.size) == earlier + batch
  }
}

test "what the host did after an attempt is kept, and no reply is added again" {
  start = message(1).size
  marked = message(2).replace("Subject:", "Status: RO\nSubject:")
  expect after_delivery(message(1) + marked, start) == message(1) + marked + message(3)
  expect after_delivery(message(2), start) == message(2) + message(3)
  expect after_delivery(message(1) + message(4), start)
    == [1, 4, 2, 3].map(id => message(id)).join("")
}

test "neither part of a reply nor another with the same words is taken for it" {
  other = each(message(2).replace("reply 2", "rep"), stored(email(4, "referee", "reply 2")))
  expect after_delivery(other + message(1), 0) == other + [1, 2, 3].map(id => message(id)).join("")
}

test "a file that isn't a mailbox is left alone" {
  expect after_delivery("shopping list", each(none, 13)) fails NotAMailbox { .. }
  expect io.read_text("out") == "shopping list"
}

test "nothing is written unless the attempt has been noted" {
  var pending = Pending { mails: [OutgoingMail { text: message(2) }] }
  expect deliver("out", edit pending, _ => fail io.error("game", :full)) fails io.Error { .. }
  expect io.read_text("out") == "" and pending.mails.size == 1
}

test "a reply that's found in the mailbox isn't forgotten while a power cut could still lose it" {
  // A referee was killed before its sync, and another program has added to the mailbox since.
  io.open_to_write("out").add(message(2) + message(4))
  var pending = Pending { mails: [OutgoingMail { text: message(2) }], attempt_at: 0 }
  var saved = Pending {}
  expect deliver("out", edit pending, noted => {
    saved = noted
    fail io.error("the power", :closed)
  }) fails io.Error { path: "the power", .. }

  Disk.restart(each(0..9))
  deliver("out", edit saved, _ => {})
  expect io.read_text("out").count(message(2)) == 1
}

test "a mailbox that was emptied with echo gets its replies" {
  expect after_delivery("\n", none) == "\n" + message(2) + message(3)
}

test "replies are added to just the files that can be read as mailboxes, and read back" {
  blank_lines = each("", "\n", "\r\n", "\n\n\n")
  contents = blank_lines + each("", message(1), "shopping list\n", "From me to you\n")
  attempt_at = each(none, contents.size)
  earlier = mbox.parse(contents) catch _ {
    expect after_delivery(contents, attempt_at) fails NotAMailbox { .. }
    expect io.read_text("out") == contents
    return
  }

  expect mbox.parse(after_delivery(contents, attempt_at))
    == earlier + mbox.parse(message(2) + message(3))
}

test "a reminder is written once, in its latest words unless it's already in the mailbox" {
  (stale, fresh) = (message(2), message(2).replace("reply 2", "later"))
  (contents, expected) = each(
    ("", fresh),
    (stale[..60], fresh),
    (stale, fresh),
    (stale + message(4), stale + message(4)),
  )
  io.save("out", contents)
  var pending = Pending { attempted_reminder: OutgoingMail { text: stale }, attempt_at: 0 }
  deliver("out", edit pending, _ => {}, OutgoingMail { text: fresh })
  expect io.read_text("out") == expected and pending == Pending {}
}
