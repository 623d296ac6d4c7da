#!/bin/sh
# Releases libraries that use the package for other languages, and calls them from Python.
. importers/project.sh

# library NAME LANGUAGE... releases importers/NAME.stet into a folder for each language.
library() {
  name=$1
  shift
  new_project "The library $name" "$name.stet" <"$package/importers/$name.stet"
  for language in "$@"; do release "$name.stet" --lib "$language" -o "dist/$language"; done
}

# call NAME CODE runs some Python, with the wheel of the library NAME imported as `lib`.
call() {
  python3 -m zipfile -e dist/python/*.whl dist/site
  PYTHONPATH=dist/site python3 -B -c "import stet_$1 as lib
clubs = ['Leeds', 'York', 'Hull', 'Bath']
$2"
}

library opener python rust js
expect_output "Hull v Bath, York v Leeds" call opener 'print(lib.first_round(clubs, [0]))'

# refusal CALL FIELDS prints the message of the failure that a call raises, and then some of its
# contents, where the failure is `error`.
refusal() {
  call refusals "try: lib.$1
except lib.Failed as error: print(error); print($2)"
}

library refusals python rust

expect_output "ground 0 is refused, because position 3 is given twice
FaultyGround 0 same_twice 3" refusal 'check_grounds(clubs, [(3, 3)])' \
  'type(error).__name__, error.index, error.reason, error.position'

expect_output "the requests to open away are refused, because they can't all be granted
True impossible" refusal 'check_requests(clubs, [0, 1, 2])' \
  'isinstance(error, lib.RefusedRequests), error.name'

# Only Stet can use a generic type. Every other public one has to be in the library that tries them.
library types python rust js c
for type in $(sed -nE 's/^pub (type|data) ([A-Za-z]+) .*/\2/p' "$package/round_robin.stet"); do
  grep -q ": $type," types.stet || stop "it leaves out $type"
done

# None of that may come from opening up the modules that do the work.
title="The package's modules"
[ "$(cd "$package" && grep -l '^pub module' ./*.stet)" = ./round_robin.stet ] \
  || stop "round_robin.stet isn't the only public one"
