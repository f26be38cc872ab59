import ./phrases { accepted_f6, no_cell }
import ./samples { email, reply_to_bob }

const file = "begin 644 a\n#86)C\n`\nend\n"

// A message with no Message-ID is known by this text, so any change would get it a second reply.
test "a message has the same text as mime finds by itself" {
  content_type = each(
    "",
    "Content-Type: TEXT/plain; a=b; charset=\" KOI8-r\"\n",
    "Content-Type: text/plain; charset*0=latin; charset*1=1\n",
    "Content-Type: text/plain; charset=\"\\\"'\n %\"\n",
    "Content-Type: text/plain; name=zoë.txt\n",
    "Content-Type: text/plain; charset*=nonsense''koi8-r\n",
    "Content-Type: text/plain; charset=\"{" ".repeat(99)}koi8-r\"\n",
    "Content-Type: multipart/mixed; boundary=missing\n",
    "Content-Type: text/html\n",
  )
  field = each(
    "",
    "Content-Disposition: Attachment (a comment); size=3\n",
    "Content-Disposition: inline\n",
    "Content-Disposition: inline; filename=a.txt\n",
    "Content-Transfer-Encoding: quoted-printable\n",
    "Content-ID: <start@x>\n",
    "Content-ID: <{"long".repeat(30)}@x>\n",
  )
  for body in ["", file, "zoë=21\n{file}\n{file}two", "Let's begin now."] {
    (part, other) = ("{content_type}{field}\n{body}", "\nother")
    var messages: List<Text> = [part]
    for kind in [
      "mixed",
      "alternative",
      "digest",
      "related; start=\"{field.cut(' ').1?.trim() else ""}\"",
    ] {
      header = "Content-Type: multipart/{kind}; boundary=b\n"
      messages.push("{header}\n--b\n{part}\n--b\n{other}\n--b--\n")
      messages.push("{header}\n--b\n{other}\n--b\n{part}\n--b--\n")
    }

    for message in messages {
      (root, _) = mime.parse(message, mime.Limits {})
      for preferred_type in ["text/plain", "text/html"] {
        expect body_parts(root, preferred_type).flat_map(found => found.pieces)
          == root.body_parts(preferred_type).map(found => found.text_lossy())
      }
    }
  }
}

fn reply_with_attachment(text: Str, attachment: Str) -> Text {
  reply_to_bob("--b\n\n{text}\n--b\n{attachment}\n--b--", "multipart/mixed; boundary=b")
}

test "a move in an attachment isn't read, even in a forwarded message" {
  attachment = each(
    "Content-Type: text/plain\nContent-Disposition: attachment\n\nClaim: resign",
    "Content-Type: message/rfc822\n\n{email(2, "bob", "Claim: resign")}",
  )
  expect reply_with_attachment("See attached", attachment) == no_cell
  expect reply_with_attachment("Claim: f6", attachment) == accepted_f6
}
