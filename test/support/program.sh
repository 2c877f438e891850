# A script sources this from the package's folder. It's then in a new, empty program that has added
# the package, and which is removed when the script ends.
set -eu

package=$PWD
scratch=$(mktemp -d)
trap 'rm -rf "$scratch"' EXIT
stet new "$scratch/program" tool empty
cd "$scratch/program"
stet add "$package" local/rtqueue

# Runs `stet prove` or `stet release` without reusing a proof. If Stet's proofs wait for each other
# (see Queue's `equals`), it passes or fails by luck. But either way it says that it left work
# undone, so this fails on that note.
leaves_no_work_undone() {
  stet "$1" --fresh > report.txt 2>&1 || { cat report.txt; exit 1; }
  if grep 'left undone' report.txt; then exit 1; fi
}

# Prints the first block of this kind, `stet` or `text`, that follows this heading in README.md.
readme_block() {
  awk -v kind="$1" -v heading="$2" '
    /^#/ && !is_inside { title = $0; sub(/^#+ /, "", title) }
    is_inside && /^```/ { exit }
    is_inside { print }
    title == heading && $0 == "```" kind { is_inside = 1 }
    END { exit !is_inside }
  ' "$package/README.md"
}
