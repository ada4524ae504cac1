// Tokens, and the staff that they stand for.
import json
import server/scenarios { checkpoint, write_bytes }
import ../main { hello, names, restart, send, token_of, try_start, with_server }
import ../samples { ok }

test "nothing is answered without the right token" with scenarios {
  with_server(() => {
    (first_line, answer) = each(
      ("QUERY", "ERR hello-first\n"),
      ("HELLO", "ERR hello-first\n"),
      ("QUERY {token_of("red")}", "ERR hello-first\n"),
      ("HELLO red", "ERR denied\n"),
      ("HELLO {token_of("red").upper_ascii()}", "ERR denied\n"),
    )
    reply = write_bytes("stranger", "{first_line}\nLOAD AKE1 FWD F1 1200\n", 1s)
    expect reply.bytes() == answer.bytes and reply.is_closed()
    expect send("red", "QUERY FWD").contains("total 0")
  })
}

// Returns all that a team and a stranger are sent, if `sue` has this token.
fn seen_by_others(sue_token: Str) -> List<Text> {
  since = checkpoint()
  expect try_start(["TOKENS=red:{token_of("red")},sue:{sue_token}"]) is none
  expect hello("sue", sue_token) == ok("WELCOME sue supervisor")

  seen = [
    hello("stranger", "sue-Secret-one"),
    hello("red", token_of("red")),
    send("red", "CLOSE FWD"),
    send("red", "QUERY"),
    send("red", "ORDERS"),
  ]
  expect since.places_reached(sue_token).is_empty()
  seen[..]
}

test "nothing that others are sent depends on a supervisor's token, and it isn't logged"
    with scenarios {
  with_server(() => {
    expect seen_by_others("sue-Secret-one-0123456789") == seen_by_others("another-0123456789")
  })
}

test "each name in SUPERVISORS can close a door, and no other can" with scenarios {
  with_server(() => {
    restart(["SUPERVISORS=sue, green,red"])
    name = each(names)
    welcome = hello(name, token_of(name))
    reply = send(name, "CLOSE FWD")
    if name == "blue" {
      expect welcome == ok("WELCOME blue team") and reply == "ERR not-supervisor\n"
    } else {
      expect welcome == ok("WELCOME {name} supervisor") and reply.contains("FWD closed")
    }
  })
}

test "the server won't start unless its staff make sense" with scenarios {
  with_server(() => {
    spaced_name = `TOKENS={"first-0123456789":"sue","second-0123456789":"red team"}`
    expect try_start([each("SUPERVISORS=", "SUPERVISORS=sue,sam", spaced_name)]) == 2
  })
}

test "the server won't start with a token that has a space or 507 bytes, and doesn't print it"
    with scenarios {
  with_server(() => {
    token = each<Text>("sue example-token-0123456789", "a".repeat(507))
    since = checkpoint()
    expect try_start(["TOKENS=red:{token_of("red")},sue:{token}"]) == 2
    expect since.places_reached(token).is_empty()
    expect since.places_reached(token_of("red")).is_empty()
  })
}

test "the server won't start with a token of 15 bytes, and doesn't print it" with scenarios {
  with_server(() => {
    short = "0123456789abcde"
    for setting in ["sue:{short}", json.encode(Map<Text, Text>.of_pairs([(short, "sue")]))] {
      since = checkpoint()
      expect try_start(["TOKENS={setting}"]) == 2 and since.places_reached(short).is_empty()
    }

    expect try_start(["TOKENS=sue:{short}f"]) is none
    expect hello("sue", "{short}f") == ok("WELCOME sue supervisor")
  })
}

test "a token of 506 bytes signs in, with either line ending" with scenarios {
  with_server(() => {
    token = "a".repeat(506)
    expect try_start(["TOKENS=sue:{token}"]) is none
    expect hello("sue", token + each<Text>("", "\r")) == ok("WELCOME sue supervisor")
  })
}

// Tokens with each kind of character at the start, in the middle and at the end, and ones on both
// sides of the shortest that's allowed and of the longest that a line has room for.
fn odd_tokens() -> List<Text> {
  marks: List<Text> = [" ", "\t", "\r", "\n", "\u{c}", ":", ": ", "#", "\\", "\{", "é", "\u{a0}"]
  half = "Secret-01234"
  marks.flat_map(mark => List.filled_by(3, at => half.repeat(at) + mark + half.repeat(2 - at)))
    + [1, 4, 15, 16].map(size => "~".repeat(size))
    + ["é".repeat(7) + "a", "é".repeat(8), "\\".repeat(15), "Secret-0123456:7", "Secret-012345:6"]
    + ["a".repeat(506), "a".repeat(507), "é".repeat(253), "é".repeat(253) + "a", "a".repeat(5000)]
}

test "however a token is given, either it's long enough and signs in, or the server won't start"
    with scenarios {
  set_time_limit(120s)
  token = each(odd_tokens())
  sue = token_of("sue")
  setting = each<Text>(
    "red:{token},sue:{sue}",
    "sue:{sue},red:{token_of("red")},red:{token}",
    " " + json.encode(Map<Text, Text>.of_pairs([(sue, "sue"), (token, "red")])),
  )

  with_server(() => {
    since = checkpoint()
    exit_code = try_start(["TOKENS={setting}"])
    expect since.places_reached(token).is_empty()

    if 16 <= token.size <= 506 and not token.bytes.any(byte => byte <= ' ') {
      expect hello("red", token) == ok("WELCOME red team")
    } else {
      expect exit_code == 2
    }
  })
}
