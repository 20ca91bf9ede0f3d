# What the scripts in this folder share. Each of them starts in an empty folder, with the built
# program in $PROGRAM.

# Usage: check NAME EXIT_CODE ARGUMENT...
# Runs the program, which has to exit with this code within the script's $time_limit, in seconds.
# What it prints is left in the files out and err.
check() {
  case_name=$1 expected_code=$2
  shift 2
  code=0
  timeout "$time_limit" "$PROGRAM" "$@" > out 2> err || code=$?
  [ "$code" = "$expected_code" ] ||
    fail "expected exit code $expected_code, but got $code: $(cat err out | head -c 600)"
}

# Usage: write_log AWK_STATEMENTS
# Saves what the statements print in the file log.
write_log() {
  awk "BEGIN { $1 }" > log
}

# Usage: expect_text FILE TEXT
expect_text() {
  grep -qF -- "$2" "$1" || fail "expected '$2' in $1, but got: $(head -c 600 "$1")"
}

# Usage: fail MESSAGE
# Ends the script, and names the case that was checked last.
fail() {
  echo "$case_name: $1"
  exit 1
}
