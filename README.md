# Conformance test work queue
A TCP queue that deals browser tests to runners. SPEC.md says what it's for.
