// Quotes a server's reply in an error, without giving away the token that it may repeat.

const max_chars = 200

// A reply may cut the token short or escape parts of it, so any run of this many bytes is hidden.
const telling_bytes = 8

// Says of each byte whether it's part of the token, as it stands or as JSON or a URL may spell it.
fn find_token(reply: [u8], token: Str) -> List<Bool> {
  spellings: List<Text> = [token, token.replace("/", `\/`), token.percent_encode()]
  var is_secret = List.filled(reply.size, false)
  for spelling in spellings {
    width = min(spelling.size, telling_bytes)
    for end in width..=reply.size {
      if not spelling.bytes.contains(reply[end - width..end]) { continue }
      for at in end - width..end { is_secret[at] = true }
    }
  }

  is_secret
}

// The start of the reply. Its control characters are escaped where main prints the error.
pub fn without_token(reply: Str, token: Str) -> Text {
  is_secret = find_token(reply, token)
  var text = "", at = 0
  for char in reply.char_list().first_items(max_chars) {
    if not is_secret[at] {
      text.push_char(char)
    } else if at == 0 or not is_secret[at - 1] {
      text.add("[hidden]")
    }

    at += char.utf8_size()
  }

  text
}

test "the token is hidden even if it's short, cut off or escaped" {
  (token, echoed) = each(
    ("demo", "demo"),
    ("0123456789abcdef", "0123456789"),
    ("ab/cd+ef/gh=", `ab\/cd+ef\/gh=`),
    ("ab/cd+ef/gh=", "ab%2Fcd%2Bef%2Fgh%3D"),
  )
  expect without_token("bad token {echoed}", token) == "bad token [hidden]"
}
