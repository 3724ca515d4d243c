// Why a request was rejected. The client gets "ERR" and the case's name.
pub type Rejection =
  | malformed  // The request isn't a command, or an argument has the wrong form.
  | exists     // A run already has that name.
