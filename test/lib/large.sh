# Builds and runs a user's program that has a large policy, with a record for each shape.
. test/lib/user.sh

# Takes where the policy is made, which is `constant` or `main`. Then come `allow` or `forbid`, the
# numbers of shapes and of calls, the length that each call's program should have, and the fields of
# shape $i.
has_length() {
  title="in $1, $2, $3 shapes, $4 calls, { $6 }"
  policy="Policy(List.filled_by($4, call => entries(u32(call))).flatten())"
  {
    echo 'import argrules/policies { Entry, Policy, allow, forbid }'
    echo 'data Anything {}'
    for i in $(seq 0 $(($3 - 1))); do eval "echo \"data Shape$i { $6 }\""; done
    echo 'fn entries(call: u32) -> List<Entry> {'
    echo '  ['
    if [ "$2" = forbid ]; then echo '    allow<Anything>(call),'; fi
    for i in $(seq 0 $(($3 - 1))); do echo "    $2<Shape$i>(call),"; done
    echo '  ]'
    echo '}'
    if [ "$1" = constant ]; then echo "const policy = $policy"; fi
    echo 'fn main() {'
    if [ "$1" = main ]; then echo "  policy = $policy"; fi
    echo "  for call in 0..$4 {"
    echo '    Console.print("{policy.program(u32(call)).instructions.size}")'
    echo '  }'
    echo '}'
  } | builds "$title"
  run "$folder/main" || fail "$title: it didn't run"
  [ "$(sort -u "$folder/report")" = "$5" ] || fail "$title: these lengths should all be $5"
}
