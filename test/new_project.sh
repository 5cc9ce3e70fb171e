# The scripts here source this, to work in a new project that has added the package.

package=$PWD
project=$(mktemp -d)
trap 'rm -rf "$project"' EXIT
cd "$project"

stet new . tool empty
stet add "$package" local/tree_filter >added.txt 2>&1 || { cat added.txt; exit 1; }

# Prints one of the package's files, importing the package by the name that it has here.
as_a_user() { sed 's|^import tree_filter|import local/tree_filter|' "$package/$1"; }

# Releases the package's program $1.stet here, runs it with any other arguments, and checks that it
# prints $1.txt.
check_program() {
  program=$1
  shift
  as_a_user "$program.stet" >src/main.stet
  stet release
  out/main "$@" >printed.txt
  diff "$package/$program.txt" printed.txt
}
