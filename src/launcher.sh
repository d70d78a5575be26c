# Opens a tmux window for each terminal, and has that window's shell restore it. Starting the
# commands from a real prompt makes them its jobs again, so Ctrl-Z and fg work as before.
open_project() {
  local session=$1 number pane
  shift
  if tmux has-session -t "=$session" 2> /dev/null; then
    echo "Skipped $session, since tmux already has a session with that name." >&2
    failed=1
    return
  fi

  local create=(new-session -s "$session")
  for number in "$@"; do
    if pane=$(tmux "${create[@]}" -d -P -F '#{pane_id}' -e "FORTY_PLAN=$plan" "$shell" -i); then
      tmux send-keys -t "$pane" ". \"\$FORTY_PLAN\" $number" Enter || failed=1
      create=(new-window -t "=$session:")
    else
      echo "Couldn't open terminal $number." >&2
      failed=1
    fi
  done
  echo "tmux attach -t $session"
}

open_everything() (
  command -v tmux > /dev/null || { echo "This needs tmux. See the top of the file." >&2; exit 1; }
  plan=$(realpath -- "${BASH_SOURCE[0]}") || exit
  case ${SHELL-} in */bash | */zsh) shell=$SHELL ;; *) shell=bash ;; esac
  failed=0
  open_projects
  exit "$failed"
)

if [ $# = 0 ]; then open_everything; else "terminal_$1"; fi
