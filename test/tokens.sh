#!/bin/sh
# The built program needs both tokens, and the app's stays read-only even if they're the same.
set -e
token=one-token-for-both-settings

refuses_to_start() {
  setting=$1
  shift
  status=0
  timeout 30 env -u ADMIN_TOKEN -u APP_TOKEN "$@" "$PROGRAM" 2> refusal.txt || status=$?
  test "$status" = 2
  grep -q "$setting" refusal.txt
}

refuses_to_start APP_TOKEN ADMIN_TOKEN=$token
refuses_to_start ADMIN_TOKEN APP_TOKEN=$token
refuses_to_start APP_TOKEN ADMIN_TOKEN=$token APP_TOKEN=short

ADMIN_TOKEN=$token APP_TOKEN=$token "$PROGRAM" &
server=$!
trap 'kill $server; wait $server' EXIT
curl -sf --retry 30 --retry-connrefused --retry-delay 1 -o /dev/null "$URL/healthz"

status_of() { curl -s -o /dev/null -w '%{http_code}' -H "Authorization: Bearer $token" "$@"; }
test "$(status_of "$URL/users/nobody/features")" = 404
test "$(status_of -X PUT "$URL/plans" --json '{"plans": ["free"]}')" = 403
