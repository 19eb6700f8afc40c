#!/bin/sh
# Adds the package to an empty server, which has to be told to limit what it unpacks.
set -eu

package=$PWD
project=$(mktemp -d)
trap 'rm -rf "$project"' EXIT

stet new "$project/server" server empty >/dev/null
cd "$project/server"
stet add "$package" lab/coolbox >/dev/null
cat >src/main.stet <<'END'
import lab/coolbox { Trip }
import server/auth
import server/http
import server/verbs { Verbs }

fn count(bytes: [u8]) -> Int { Trip.unpack(bytes).readings.size catch _ { 0 } }

fn main() {
  http.serve("127.0.0.1", 8080, http.Config {}, auth.no_sign_in, http.json_errors, router => {
    router.read("GET /", (_: http.Anyone) => http.text(200, "{count([1])}"))
  })
}
END
stet check >checked.txt 2>&1 || { cat checked.txt; exit 1; }
grep -q 'size-limit-not-set.*max_readings' checked.txt
