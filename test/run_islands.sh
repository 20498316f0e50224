# A helper for the scripts here and in slow/. It has no #! line, so it isn't run as a test.

# Takes a plan and a limit in seconds, and runs all the plan's islands side by side in the file `world`.
# If one fails or is too slow, it stops the others, shows what went wrong and ends the script.
run_islands() {
  : > messages
  processes=""
  for island in $(awk '$1 == "island" { print $2 }' "$1"); do
    timeout "$2" "$PROGRAM" run world "$island" > /dev/null 2>> messages &
    processes="$processes $!"
  done

  for process in $processes; do
    wait "$process" && continue
    echo "an island exited with $?" >&2
    kill $processes 2> /dev/null || true
    grep -v waiting messages >&2 || true
    exit 1
  done
}
