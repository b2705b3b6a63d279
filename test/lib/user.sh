# Gives a script a folder for a user's programs, and a way to run stet on them. A program there is
# inside this package, so it imports `argrules` with no `stet add`.
set -eu

mkdir -p tmp
folder=$(mktemp -d "$PWD/tmp/script.XXXXXX")
trap 'rm -r "$folder"' EXIT

# Runs a command, and keeps what it prints for `fail`.
run() { "$@" > "$folder/report" 2>&1; }

# Ends the script with a message, and with what the last `run` printed.
fail() {
  echo "$1"
  cat "$folder/report"
  exit 1
}

# Takes a title. It builds the program on standard input, from "$folder/main.stet" to "$folder/main".
builds() {
  cat > "$folder/main.stet"
  run stet build "$folder/main.stet" -o "$folder/main" || fail "$1: it didn't build"
}
