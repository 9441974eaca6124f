#!/bin/sh
# Checks that the compiler refuses a caller who reuses a nonce, or goes around the package's checks.
set -eu

mkdir -p tmp
program=tmp/misuse.stet
trap 'rm -f "$program"' EXIT

# Checks a program that writes one header, and then runs the given line.
check() {
  cat > "$program" <<END
import csp

fn main() {
  var part = csp.Component("part")
  part.add(:script_src, "'nonce'")
  policy = csp.merge([part])
  var nonce = csp.Nonce.from_bytes(Random.bytes(16))
  Console.print(policy.header(nonce))
  $1
}
END
  stet check "$program" 2>&1
}

expect_refused() {
  if report=$(check "$2"); then
    echo "this compiled: $2"
    exit 1
  fi

  case $report in
    *"$1"*) ;;
    *) printf 'expected "%s" for: %s\n%s\n' "$1" "$2" "$report"; exit 1 ;;
  esac
}

renew='nonce = csp.Nonce.from_bytes(Random.bytes(16))'
check "$renew; Console.print(policy.header(nonce))"

expect_refused use-after-move 'Console.print(policy.header(nonce))'
expect_refused use-after-move "$renew; _ = csp.headers(policy, nonce: nonce); _ = policy.header(nonce)"
expect_refused private-field '_ = csp.Reporting { address: "/; script-src *", group: "a", samples: false }'
expect_refused private-field '_ = csp.Nonce { token: "x" }'
expect_refused private-field "$renew; nonce.token = \"x\""
expect_refused private-field 'part.needs[0].source = :scheme("; script-src *")'
