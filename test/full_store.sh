#!/bin/bash
# Fills the server's memory with one run, and checks that the team can still get rid of it.
# The test runner sets PROGRAM and PORT.
set -e
trap 'kill "$pid" 2> /dev/null || true' EXIT

export TEAM_TOKENS=lead:secret-token-of-team RUNNER_TOKENS=ann:secret-token-of-ann

# Sends the request $1 on file descriptor 3, and puts its reply in $reply.
ask() {
  printf '%s\n' "$1" >&3
  read -r -t 20 reply <&3 || reply='no reply'
}

expect_reply() {
  ask "$1"
  [ "$reply" = "$2" ] || { echo "${1:0:40} gave $reply"; exit 1; }
}

connect() { exec 3<> "/dev/tcp/127.0.0.1/$PORT"; }

sign_in() {
  connect
  expect_reply 'AUTH secret-token-of-team' 'OK team'
}

# Starts the server with the memory limit $1.
start() {
  STET_MEMORY=$1 "$PROGRAM" --listen "127.0.0.1:$PORT" &
  pid=$!
  for _ in $(seq 100); do
    (connect) 2> /dev/null && break
    sleep 0.1
  done
}

# An ADD leaves room to spare, so the run is loaded under a higher limit than the one that it
# nearly fills. Empty runs then take what's left.
start 134M
sign_in
expect_reply 'CREATE big b2 b1' OK
for part in $(seq 2000); do
  ask "ADD big 100"$'\n'"$(head -c 75000 /dev/urandom | base64 -w 1000 | sed 's/^/pass /')"
  [ "$reply" = "OK $((part * 100))" ] || break
done
[ "$reply" = 'ERR down' ] || { echo "filling the store ended with $reply"; exit 1; }

kill "$pid"
wait "$pid"
start 64M
sign_in
padding=$(printf '%050d' 0)
for number in $(seq 100000); do
  ask "CREATE $number$padding b2$padding b1$padding"
  [ "$reply" = OK ] || break
done
[ "$reply" = 'ERR down' ] || { echo "topping up the store ended with $reply"; exit 1; }

sign_in
expect_reply 'STOP big' OK
expect_reply 'DROP big' OK
for _ in $(seq 300); do
  ask 'STATUS big'
  [ "$reply" != 'ERR missing' ] || break
  sleep 0.1
done

expect_reply 'CREATE big b3 b2' OK
expect_reply $'ADD big 1\npass a' 'OK 1'
