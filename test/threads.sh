#!/bin/sh
# Jobs that /proc can make seem to have ended, and jobs that have.
set -eu
. "$(dirname "$0")/helpers.sh"

if ! command -v cc > /dev/null; then
  echo "this needs a C compiler" > "$SKIP_FILE"
  exit 0
fi

cat > job.c <<'END'
#include <pthread.h>
#include <unistd.h>
void *restart(void *words) { execv(*(char **)words, words); return 0; }
int main(int count, char **words) {
  pthread_t thread;
  pthread_create(&thread, 0, restart, words);
  pause();
}
END
cc -pthread -o restarting job.c

echo "a job that keeps restarting itself from a second thread keeps its hold"
start_afresh 1800
"$PROGRAM" shop run --for 20m ./restarting &
job=$!
trap 'kill -s KILL "$job" 2> /dev/null || true' EXIT
wait_until sh -c '"$PROGRAM" shop status | grep -q held'
for _ in $(seq 2000); do expect_exit 75 shop get --for 40m --wait 0s; done

echo "such a job can always be named by --pid"
for _ in $(seq 1000); do expect_exit 0 shop get --for 20m --pid "$job"; done
kill "$job"
wait_until sh -c '! "$PROGRAM" shop status | grep -q held'
expect_equal "$(shop get --for 40m --wait 0s)" access-1

echo "a job that has exited frees the token before its parent collects it"
start_afresh 1800
sh -c '"$PROGRAM" shop run --for 20m sh -c "echo \$\$ > pid" & exec sleep 60' &
job=$!
wait_until test -s pid
wait_until grep -q '^State:.Z' "/proc/$(cat pid)/status"
expect_equal "$(shop get --for 40m --wait 0s)" access-1
