#!/bin/sh
# Tests the output and exit codes of the built program, $PROGRAM.
set -eu

work=$(mktemp -d)
trap 'rm -rf "$work"' EXIT
cd "$work"

# Runs a command, saves what it prints in the files out and err, and checks its exit code.
expect_exit() {
  expected_code=$1
  shift
  code=0
  "$@" > out 2> err || code=$?
  if [ "$code" != "$expected_code" ]; then
    echo "$*: expected exit code $expected_code, but got $code: $(cat err)"
    exit 1
  fi
}

expect_text() {
  grep -qF -- "$2" "$1" || { echo "expected '$2' in $1, but got: $(cat "$1")"; exit 1; }
}

echo 'mate in 1 intended K all { K mate S stalemate }' > in
cat > expected <<'END'
Verdict: sound

First moves:
  K (intended): key
  S: failure, stalemate

Duals: none
END
expect_exit 0 "$PROGRAM" in
diff expected out

echo 'mate in 2 intended K some { K some {} C mate }' > in
expect_exit 1 "$PROGRAM" < in
expect_text out 'cooked by C'

echo 'mate in 2 intended K all { K some {} }' > in
expect_exit 3 "$PROGRAM" in
expect_text out "unexplored: Black's moves after 1.K"

expect_exit 2 "$PROGRAM" missing
expect_text err 'no such file or folder'

expect_exit 0 "$PROGRAM" --help
expect_text out usage
