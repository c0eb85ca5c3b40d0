// Who gets in, and what a stranger is told.
import server/scenarios { write_bytes }
import ../main { add_cloud, changes, fill_books, send, token, with_server, with_token }

with scenarios

test "without the token, the connection ends and nothing is read or changed" {
  with_server(() => {
    for line in ["gifts", add_cloud, "", "login", "login wrong", "login {token}x"] {
      reply = write_bytes("stranger {line}", "{line}\n{add_cloud}\ngifts\n", 1s)
      expect reply.bytes().starts_with("error denied") and reply.is_closed()
      expect reply.bytes().utf8_lossy().lines().size == 1
    }

    expect not send("a", "gifts").contains("cloud")
  })
}

test "what a stranger is told depends on neither the books nor how close the guess was" {
  with_server(() => {
    if each(false, true) { fill_books() }
    for line in [
      "gifts",
      "plan",
      "history",
      "review p",
      "month 2027-01",
      "reconcile",
      "help",
      token,
    ] + changes {
      expect send("stranger {line}", line) == "error denied: begin with login TOKEN\n"
    }

    for guess in ["x", token[..31], token[1..], "{token}0", token.upper_ascii(), "administrator"] {
      expect send("guesser {guess}", "login {guess}") == "error denied: wrong token\n"
    }
  })
}

test "a passphrase works as the token" {
  passphrase = "correct horse battery staple"
  with_token(passphrase, () => { expect send("a", "login {passphrase}") == "ok\n" })
}

test "whichever printable character the token has, it logs in, and only as it's written" {
  character = Char(u8(each(32..127)))
  secret = "one{character}two{character}{character}three"
  with_token(secret, () => {
    expect send("a", "login {secret}") == "ok\n"
    expect send("b", "  login \t{secret} \r") == "ok\n"
    for guess in ["one", "one{character}two{character}three", "{secret} four"] {
      expect send("guesser {guess}", "login {guess}") == "error denied: wrong token\n"
    }
  })
}
