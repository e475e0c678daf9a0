# Makes an empty project that imports the package, and goes into it. A script reads this with `.`
# from the package's folder, and the project is removed when that script ends.
#
# $package is the package's folder, and $said is a file with what the last `run` printed. That's
# `stet add` at first.
set -eu

package=$PWD
folder=$(mktemp -d)
said=$folder/said
trap 'rm -rf "$folder"' EXIT

# What README.md tells an importer to claim of its own functions.
claim='claim never panics except ["deep recursion"]'

fail() {
  cat "$said"
  echo "failed: $1"
  exit 1
}

run() { "$@" >"$said" 2>&1 || fail "$*"; }

cd "$folder"
run stet new app tool empty
cd app
rm -f src/main.tests
run stet add "$package" me/orphans
