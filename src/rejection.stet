// Why a request was refused. The client gets "ERR", the code's name and the message.

pub type Code =
  | auth           // The client hasn't signed in.
  | bad            // There's no such command, or an argument is malformed or out of range.
  | missing        // There's no such thing among this specialist's.
  | exists         // It would change something that has been loaded for good.
  | contradiction  // The finds in a stretch contradict each other.
  | conflict       // Another session committed first, or a merge would pick a displaced find.
  | outdated       // What's loaded now contradicts a commit, or loosens one of its bounds.
  | full           // A quota has been reached.
  | down           // The server couldn't save a change, run a query, or make a mark or a merge.

pub data Rejection { code: Code, message: Text }

pub fn Rejection.new(code: Code, take message: Text) -> Rejection { Rejection { code, message } }

pub fn Rejection.reply(self) -> Text { "ERR {@code.name} {@message}" }

// How a request ended. The proofs of privacy compare these, since a refusal can give data away too.
pub type Outcome<T> = answered(T) | refused(Rejection)

pub fn outcome<T>(request: fn() -> T fails Rejection) -> Outcome<T> {
  :answered(request() catch refusal { return :refused(refusal) })
}
