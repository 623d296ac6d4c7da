# Helpers for the scripts that ship code as a user would: as the only code of a new project that has
# added the package. Those scripts start in the package's folder.
set -eu

work=$(mktemp -d)
trap 'rm -rf "$work"' EXIT
package=$PWD

stop() {
  echo "$title: $1" >&2
  exit 1
}

# new_project TITLE FILE makes a project whose FILE is read from the input, and goes into it.
new_project() {
  title=$1
  cd "$(mktemp -d "$work/XXXXXX")"
  cp "$package/package.stet" .
  mkdir -p "$(dirname "$2")"
  sed 's|^import round_robin|import sport/round_robin|' >"$2"
  stet add "$package" sport/round_robin >log 2>&1 || stop "$(cat log)"
}

# Releases the project, with any arguments for `stet release`, and checks what that says it proved.
release() {
  stet release -v "$@" >log 2>&1 || stop "$(cat log)"

  # A proof that assumes this is of no use to a program that has to show that it can't panic.
  if grep "^Assumed.* return" log >&2; then stop "a proof assumes that the package returns"; fi

  # README.md promises that each of the package's guards is proved again, whatever the program.
  if grep "^Packages can panic\|^can panic: deps/\|^deps/.*\(counted:\|may panic\)" log >&2; then
    stop "the package keeps guards that weren't proved"
  fi
}

# expect_output TEXT COMMAND...
expect_output() {
  expected=$1
  shift
  printed=$("$@") || stop "it failed, after printing: $printed"
  printf '%s\n' "$expected" >"$work/expected"
  printf '%s\n' "$printed" >"$work/printed"
  difference=$(cd "$work" && diff -u expected printed) || stop "its output is wrong
$difference"
}

# ship TITLE SOURCE OUTPUT [ARGUMENT...] releases a program and runs it. It does that as the program
# stands, and again with `must not panic`.
ship() {
  name=$1 source=$2 output=$3
  shift 3
  for promise in "" "must not panic"; do
    new_project "$name${promise:+, with $promise}" src/main.stet <<END
$promise

$source
END
    release
    expect_output "$output" out/main "$@"
  done
}
