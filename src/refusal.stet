// Why a command was refused. The code is for scripts, and the message is for people.

pub type Code =
  | denied       // The client hasn't given the token.
  | syntax       // The line isn't a command, or one of its words is malformed.
  | missing      // It names something that doesn't exist.
  | conflict     // It doesn't fit what's in the books.
  | closed       // It would change a closed month.
  | limit        // It would go past one of the server's quotas.
  | unavailable  // The server can't do it now.
  | uncertain    // Saving failed partway. Only with this code may the books have changed.

pub data Refusal { code: Code, message: Text }

pub fn Refusal.new(code: Code, take message: Text) -> Refusal { Refusal { code, message } }
