import ./units { Name }

// Why a request was rejected. A rejected request changes nothing.
pub type Rejection =
  | unknown        // There's no such command.
  | args           // It has the wrong number of arguments.
  | bad(Text)      // The argument of this kind is malformed or out of range.
  | missing(Name)  // Nothing has this name.
  | exists(Name)   // Something else already has this name.
  | full(Text)     // There would be too many of these.
  | unregistered   // Only a station may send this, and the connection doesn't speak for one.

// Returns the reply that the client gets.
pub fn Rejection.reply(self) -> Text {
  match self {
    :unknown => "ERR unknown"
    :args => "ERR args"
    :bad(kind) => "ERR bad {kind}"
    :missing(name) => "ERR missing {name}"
    :exists(name) => "ERR exists {name}"
    :full(kind) => "ERR full {kind}"
    :unregistered => "ERR unregistered"
  }
}
