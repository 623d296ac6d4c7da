#!/bin/sh
# Releases each of README.md's examples, and runs it.
. importers/project.sh

example() {
  awk -v wanted="$1" '/^```/ { inside = $0 == "```stet" && ++count == wanted; next } inside' \
    "$package/README.md"
}

title=README.md
[ -z "$(example 4)" ] || stop "it has an example that isn't tried here"

ship "The first example" "$(example 1)" "\
Round 1: York v Hull
Round 1: Leeds has a bye
Round 2: Hull v Leeds
Round 2: York has a bye
Round 3: Leeds v York
Round 3: Hull has a bye
Round 4: York v Leeds
Round 4: Hull has a bye
Round 5: Leeds v Hull
Round 5: York has a bye
Round 6: Hull v York
Round 6: Leeds has a bye"

ship "Shared grounds" "$(example 2)" "\
Round 1 at York and Bath's ground: York v Bath
Round 2 at York and Bath's ground: Bath v Leeds
Round 3 at York and Bath's ground: York v Leeds
Round 4 at York and Bath's ground: Bath v Hull
Round 5 at York and Bath's ground: York v Hull
Round 6 at York and Bath's ground: Bath v York"

ship "Asking to open away" "$(example 3)" "\
Hull v Bath
York v Leeds
Bath v York
Leeds v Hull
Leeds v Bath
Hull v York
Bath v Leeds
York v Hull
York v Bath
Hull v Leeds
Bath v Hull
Leeds v York"
