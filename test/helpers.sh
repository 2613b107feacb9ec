# What the scripts here share. With no #! line, this isn't run as a test itself.

fail() { echo "$1"; exit 1; }

# Runs a command, saves what it prints in the files out and err, and checks its exit code.
expect_exit() {
  expected_code=$1
  shift
  code=0
  "$@" > out 2> err || code=$?
  [ "$code" = "$expected_code" ] ||
    fail "$*: expected exit code $expected_code, but got $code: $(cat err)"
}

# Checks that a file has this text somewhere in it.
expect_text() {
  grep -qF -- "$2" "$1" || fail "expected '$2' in $1, but got: $(cat "$1")"
}

# Checks that the last command printed just this on standard error.
expect_err() {
  printf '%s\n' "$1" | cmp -s - err || fail "expected '$1' in err, but got: $(cat err)"
}
