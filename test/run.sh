#!/bin/sh
# Tests the output and exit codes of the built program.
set -eu
. "$(dirname "$0")/helpers.sh"

cat > order <<END
step pack 07:00 to 12:00
step truck 06:00 to 18:00
loading: truck at least 30m after pack
departure: truck at 11:00
END
expect_exit 0 "$PROGRAM" order
expect_text out 'pack   07:00     10:30'

echo 'tick 2 change departure: truck at 07:29' >> order
expect_exit 1 "$PROGRAM" < order
expect_text out 'miss by 1m'

expect_exit 2 "$PROGRAM" missing
expect_text err 'no such file or folder'

# An answer that nobody got mustn't pass for a yes or a no.
without_stdout() { "$@" >&-; }
expect_exit 3 without_stdout "$PROGRAM" order
expect_text err 'the output is incomplete'
expect_exit 3 without_stdout "$PROGRAM" order --trace

expect_exit 0 "$PROGRAM" --help
expect_text out usage
