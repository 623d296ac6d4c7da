#!/bin/sh
# Releases each of README.md's examples, and runs it.
. importers/project.sh

# block LANGUAGE NUMBER prints one of README.md's blocks in that language, counting from 1.
block() {
  awk -v language="$1" -v wanted="$2" \
    '/^```/ { inside = $0 == "```" language && ++count == wanted; next } inside' \
    "$package/README.md"
}

example() { block stet "$1"; }

title=README.md
[ -z "$(example 4)" ] || stop "it has an example that isn't tried here"

# This follows the steps as they're shown, and expects the output that's shown.
title="The steps from an empty folder"
cd "$(mktemp -d "$work/XXXXXX")"
block sh 1 | sed 's/ DIR / "$package" /' >"$work/steps"
. "$work/steps" >/dev/null
example 1 >src/main.stet
expect_output "$(block text 1)" stet run

ship "The first example" "$(example 1)" "$(block text 1)"

ship "Shared grounds" "$(example 2)" "\
Round 1 at York and Bath's ground: York v Bath
Round 2 at York and Bath's ground: Bath v Leeds
Round 3 at York and Bath's ground: York v Leeds
Round 4 at York and Bath's ground: Bath v Hull
Round 5 at York and Bath's ground: York v Hull
Round 6 at York and Bath's ground: Bath v York"

ship "Asking to open away" "$(example 3)" "\
Hull v Bath
York v Leeds
Bath v York
Leeds v Hull
Leeds v Bath
Hull v York
Bath v Leeds
York v Hull
York v Bath
Hull v Leeds
Bath v Hull
Leeds v York"
