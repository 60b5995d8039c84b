#!/bin/sh
# Runs the built program, $PROGRAM, on the example project. It starts in an empty folder.
set -eu

cp -R "$(dirname "$0")/../example" app
"$PROGRAM" app out
grep -q 'nouveau courriel' out/fr-CA.json
grep -q 'Bonjour' out/fr-CA.json
grep -qF '[Ĥéļļó, {name}!' out/en-XA.json
