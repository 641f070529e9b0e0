# For scripts that check what the compiler refuses. Such a script defines `program`, which prints a
# program for the arguments that it's given.
mkdir -p tmp
folder=$(mktemp -d tmp/refusals_XXXXXX)
trap 'rm -r "$folder"' EXIT

check() {
  program "$@" > "$folder/main.stet"
  stet check "$folder/main.stet" > "$folder/report" 2>&1
}

# Takes the arguments for `program`.
expect_to_compile() {
  check "$@" || { cat "$folder/report"; exit 1; }
}

# Takes the error's code, and then the arguments for `program`.
expect_refusal() {
  code=$1
  shift
  if check "$@" || ! grep -q "error: $code:" "$folder/report"; then
    echo "expected $code for: $*"
    cat "$folder/report"
    exit 1
  fi
}
