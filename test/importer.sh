#!/bin/sh
# Releases the README's example from a project of its own, and checks what that importer is told.
. test/helpers/importer_project.sh

# The README accounts for each of these. A recursion with no limit would count as another guard,
# which matters because the claims about panics leave out running out of stack.
grep -q 'has 3 calls of `panic`, 10 unproved guards .* 2 loops ' "$said" ||
  fail "the places that an importer is warned of have changed"

sed -n '/^```stet$/,/^```$/p' "$package/README.md" | grep -v '^```' >../example
cp ../example src/main.stet
run stet release
if grep -q '^Proved' "$said"; then fail "an importer has to prove the package's claims again"; fi

run out/main
[ "$(LC_ALL=C sort "$said")" = "3 would be stranded
day 35: delete upload
day 40: delete paris
day 40: delete rome
day 41: delete photo
home -> rome -> paris" ] || fail "the example doesn't print what its comments say"

# An importer who asks can have those two loops proved to end.
{ printf 'must terminate\n\n'; cat ../example; } >src/main.stet
run stet prove

# It can also prove that applying a batch never panics.
awk -v claim="$claim" '{ print } /^fn save\(/ { print "  " claim "\n" }' ../example >src/main.stet
run grep -F "$claim" src/main.stet
run stet prove --thorough
run stet release
