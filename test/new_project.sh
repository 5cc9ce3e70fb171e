# The scripts here source this, to work in a new project that has added the package.

package=$PWD
project=$(mktemp -d)
trap 'rm -rf "$project"' EXIT
cd "$project"

stet new . tool empty
stet add "$package" local/tree_filter >added.txt 2>&1 || { cat added.txt; exit 1; }

# Prints the Nth block in README.md that's marked with this language.
readme_block() {
  awk -v start='```'"$1" -v nth="$2" \
    '$0 == start && ++seen == nth { on = 1; next } on && $0 == "```" { exit } on' \
    "$package/README.md"
}
