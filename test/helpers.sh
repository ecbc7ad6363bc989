# What the scripts here share. Each runs in an empty folder, with the built program in $PROGRAM.

fail() {
  echo "$1"
  exit 1
}

# expect_exit EXIT_CODE OPTIONS...
# Runs the program, and saves what it prints in the files out and err. The code may be a pattern.
expect_exit() {
  expected_code=$1
  shift
  code=0
  timeout 300 "$PROGRAM" "$@" > out 2> err || code=$?
  case $code in
    $expected_code) ;;
    *) fail "$(printf %.200s "$*"): exit code $code, and not $expected_code: $(cat err)" ;;
  esac
}

# expect_text FILE TEXT
expect_text() {
  grep -qF -- "$2" "$1" || fail "expected '$2' in $1, which ends: $(tail -n 5 "$1")"
}

# expect_count FILE PATTERN COUNT
expect_count() {
  count=$(grep -o -- "$2" "$1" | wc -l)
  [ "$count" -eq "$3" ] || fail "expected '$2' $3 times in $1, but found it $count times"
}

# As expect_exit, and sets $spent to the milliseconds of processor time that the run took, which
# other scripts disturb less than they do the clock.
measure() {
  (expect_exit "$@"; times > cpu_times) || exit 1
  spent=$(awk -F '[ms ]' 'NR == 2 { printf "%d", 1000 * (60 * ($1 + $4) + $2 + $5) }' cpu_times)
}

# As expect_exit, for the run that expect_quick then compares others with.
set_baseline() {
  measure "$@"
  baseline=$spent
}

# expect_quick FILE EXIT_CODE OPTIONS...
# Runs with these options and then those in the file, one to a line. It may take $max_slowdown
# times as long as the baseline.
expect_quick() {
  file=$1
  shift
  usual_separators=$IFS
  IFS='
'
  set -- "$@" $(cat "$file")
  IFS=$usual_separators
  measure "$@"
  [ "$spent" -le $((max_slowdown * baseline + 200)) ] ||
    fail "the run with $file took $spent ms, against $baseline ms without"
}
