# Builds a user's program with a large policy in a constant, and a record for each shape.
set -eu

mkdir -p tmp
folder=$(mktemp -d tmp/constants.XXXXXX)
trap 'rm -r "$folder"' EXIT

# Takes `allow` or `forbid`, the numbers of shapes and of calls, the length that call 0's program
# should have, and the fields of shape $i.
builds() {
  {
    echo 'import argrules/policies { Entry, Policy, allow, forbid }'
    echo 'data Anything {}'
    for i in $(seq 0 $(($2 - 1))); do eval "echo \"data Shape$i { $5 }\""; done
    echo 'fn entries(call: u32) -> List<Entry> {'
    echo '  ['
    if [ "$1" = forbid ]; then echo '    allow<Anything>(call),'; fi
    for i in $(seq 0 $(($2 - 1))); do echo "    $1<Shape$i>(call),"; done
    echo '  ]'
    echo '}'
    echo "const policy = Policy(List.filled_by($3, call => entries(u32(call))).flatten())"
    echo 'fn main() { Console.print("{policy.program(0).instructions.size}") }'
  } > "$folder/policy.stet"
  if ! stet build "$folder/policy.stet" -o "$folder/policy" > "$folder/report" 2>&1; then
    echo "$1, $2 shapes, $3 calls, { $5 }: it didn't build"
    cat "$folder/report"
    exit 1
  fi
  length=$("$folder/policy")
  if [ "$length" != "$4" ]; then
    echo "$1, $2 shapes, $3 calls, { $5 }: the length is $length, and not $4"
    exit 1
  fi
}
