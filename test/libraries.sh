#!/bin/sh
# Releases libraries that use the package for other languages, and calls them from Python.
. importers/project.sh

# library NAME LANGUAGE... releases importers/NAME.stet into a folder for each language.
library() {
  name=$1
  shift
  new_project "The library $name" "$name.stet" <"$package/importers/$name.stet"
  for language in "$@"; do release "$name.stet" --lib "$language" -o "dist/$language"; done
}

# Runs some Python, with the project's wheel imported as `lib`.
call() {
  python3 -m zipfile -e dist/python/*.whl dist/site
  PYTHONPATH=dist/site python3 -B -c "import stet_$name as lib
clubs = ['Leeds', 'York', 'Hull', 'Bath']
$1"
}

library opener python rust js
expect_output "Hull v Bath, York v Leeds" call 'print(lib.first_round(clubs, [0]))'
