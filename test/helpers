# Shell functions that the scripts here share. This has no #! line, so it isn't run as a test.

# Copies a scenario from standard input, with every field named $1 changed from $2 to $3. It fails
# if there's no such field. As in sed, $2 is a pattern, and $3 can refer to its groups.
change_field() {
  before=$(cat)
  after=$(printf '%s\n' "$before" | sed "s/\"$1\": $2/\"$1\": $3/")
  [ "$after" != "$before" ] || { echo "no field $1 is $2" >&2; exit 1; }
  printf '%s\n' "$after"
}
