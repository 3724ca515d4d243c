// Why a request was rejected. The client gets "ERR" and the case's name. A request that's rejected
// changes nothing, except that a stale result renews its batch's lease.
//
// After a rejection that `closes`, the server closes the connection. The client may be speaking
// another protocol, so its later lines mustn't run as commands.
pub table Rejection | closes: Bool {
  malformed         | true  // It isn't a command for this client, or an argument has the wrong form.
  denied            | true  // The token is wrong.
  busy              | true  // There are too many connections, or have been too many wrong tokens.
  down              | true  // There's no room for an ADD or an ASIDE. A failed save gets it too.
  exists            | false  // A run already has that name.
  same_build        | false  // The build is its own previous build, so no regression could be real.
  missing           | false  // There's no such run.
  started           | false  // The run is past the phase in which tests are added.
  conflict          | false  // A test was already added with another expected outcome.
  unfinished        | false  // The report isn't final yet.
  finished          | false  // The report is final, so no runner can be set aside.
  unknown           | false  // No runner has that name, and the run knows of none that did.
  expired           | false  // The runner doesn't have that batch any more, and should fetch another.
  stale             | false  // The batch isn't waiting for that test's result.
}
