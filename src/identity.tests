import extra/mbox
import ./letter { Letter }
import ./samples { letter_of }

fn key_for(raw: Str) -> Text { letter_of(raw).identity.key }

test "a message keeps its key when a mail program marks it as read" {
  header = each("From: a@x.org\nMessage-ID: <1@x>\n", "From: a@x.org\n")
  expect key_for("{header}\nhello\n") == key_for("{header}Status: RO\n\nhello\r\n\r\n")
}

// Never change these keys to suit the code. A message whose key changed would be answered again.
test "a message has the key that saved games know it by" {
  (plain, rich) = ("From: a@x.org\n", "From: a@x.org\nContent-Type: text/html\n")
  nested = "<blockquote>old<br><blockquote>older</blockquote></blockquote>"
  expect [
    "{plain}Message-ID: <1@x>\n\nGame: harbour",
    "{plain}\nAnn wrote:\n> old\n\nGame: harbour",
    "{rich}\n<p>Game: harbour</p>Ann wrote:{nested}Bob",
    "{rich}\n<blockquote>old</blockquote>",
    "{plain}Content-Type: text/plain; format=flowed\n\nGame: \n harbour",
    "{rich}\n<div hidden>Game: harbour</div><main>one</main><aside>line</aside>",
    "{plain}Date: today\nSubject: go\n\nGame: harbour",
  ].map(raw => key_for(raw))
    == [
      "b34906e6cdd1e8f9915c8500223371d1",
      "f964fefe1fcf08d5c54ce21bb86701f7",
      "bd5a170f56658cb01b35bb3268efda17",
      "68be95606bf8f868fab67bab5f84153d",
      "ae1cbf36f7261b50e6e78c847df171f8",
      "f5531896d495b7178176c03a853f7c28",
      "5b9fdcdad6423976aa2a064e4a2ba8d3",
    ]
}

test "different messages have different keys" {
  keys = [
    "From: a@x.org\nMessage-ID: <1@x>\n\nhello",
    "From: b@x.org\nMessage-ID: <1@x>\n\nhello",
    "From: a@x.org\nMessage-ID: <2@x>\n\nhello",
    "From: a@x.org\nMessage-ID: <>\n\nhello",
    "From: a@x.org\nMessage-ID: <>\n\ngoodbye",
    "From: a@x.org\nDate: today\n\nhello",
    "From: a@x.org\nSubject: today\n\nhello",
  ].map(raw => key_for(raw))
  expect Set.of(keys).size == keys.size
}

test "the case of the sender's address doesn't make a new message" {
  expect key_for("From: Ann@X.org\nMessage-ID: <1@x>\n\n")
    == key_for("From: ann@x.org\nMessage-ID: <1@x>\n\n")
}

test "a later arrival is a new message only if it has no Message-ID" {
  id = each("", "Message-ID: <1@x>\n")
  keys = [0, 1000].map(
    ms => Letter.read(mbox.Message {
      bytes: copy "From: a@x.org\n{id}\nhello".bytes,
      received_at: Moment.from_ms(ms),
    }).identity.key
  )
  expect (keys[0] != keys[1]) == id.is_empty()
}
