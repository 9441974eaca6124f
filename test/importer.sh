#!/bin/sh
# Checks what only a program outside the package can: that it may compare limits.
set -eu

package=$PWD
folder=$(mktemp -d)
trap 'rm -rf "$folder"' EXIT

stet new "$folder/importer" tool empty
cd "$folder/importer"
stet add "$package" web/csp
cat > src/main.stet <<'END'
import web/csp { Limits }

fn main() { Console.print("{Limits("img-src *") == Limits()}") }
END
stet check src/main.stet
