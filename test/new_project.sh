# The scripts here source this, to work in a new project that has added the package.

package=$PWD
project=$(mktemp -d)
trap 'rm -rf "$project"' EXIT
cd "$project"

stet new . tool empty
stet add "$package" local/tree_filter >added.txt 2>&1 || { cat added.txt; exit 1; }
