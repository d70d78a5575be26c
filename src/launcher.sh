# Opens a tmux window for each terminal, and has that window's shell restore it. Starting the
# commands from a real prompt makes them its jobs again, so Ctrl-Z and fg work as before.
open_project() {
  local session=$1 number
  shift
  if tmux has-session -t "=$session" 2> /dev/null; then
    echo "Skipped $session, since tmux already has a session with that name." >&2
    failed=1
    return
  fi

  local create=(new-session -s "$session")
  for number in "$@"; do
    if open_window "$number" "${create[@]}" -d -e "FORTY_PLAN=$plan"; then
      create=(new-window -a -t "=$session:{end}")
    else
      echo "Couldn't open terminal $number." >&2
      failed=1
    fi
  done
  echo "tmux attach -t $session"
}

# Nothing is typed into a bash, since a startup file's question would take that as its answer. It
# reads this file as its startup file instead.
open_window() {
  local number=$1 pane forty_keep_name=()
  shift
  if [ -n "${forty_names[$number]-}" ]; then
    set -- "$@" -n "${forty_names[$number]}"
    # This goes in the same call, so that nothing the window prints can rename it first.
    forty_keep_name=(';' set-option -w -t "=$session:{end}" allow-rename off)
  fi

  case $shell in
    */zsh)
      pane=$(tmux "$@" -P -F '#{pane_id}' "$shell" -i "${forty_keep_name[@]}") || return
      tmux send-keys -t "$pane" ". \"\$FORTY_PLAN\" $number" Enter || failed=1
      ;;
    *) tmux "$@" env "FORTY_TERMINAL=$number" "$shell" --rcfile "$plan" -i "${forty_keep_name[@]}" ;;
  esac
}

# Keeps a window's name in the form that tmux reads back exactly. It would expand or run what follows
# a #, leave a ## as it is before a [, and take a last ; for the end of its command.
forty_name_window() {
  local name=${2//'#'/##} bracket='#{l:[}'
  name=${name//'['/$bracket}
  [[ $name != *';' ]] || name=${name%?}'\;'
  forty_names[$1]=$name
}

# Marks this shell first, so that the mark is passed on wherever the terminal's variables are.
forty_restore_terminal() {
  if typeset -f "terminal_$1" > /dev/null; then export FORTY_RESTORED=1; fi
  "terminal_$1"
}

# Restores the terminal just before its first prompt, after any hooks of your own.
forty_await_prompt() {
  if ! (unset PROMPT_COMMAND) 2> /dev/null; then
    set -m  # It's read-only, so start now, with the job control that startup files lack.
    forty_restore_terminal "$forty_number"
  elif [ -n "${PROMPT_COMMAND[1]+set}" ]; then
    PROMPT_COMMAND+=(forty_restore)
  else
    PROMPT_COMMAND+=$'\nforty_restore'
  fi
}

forty_restore() {
  forty_restore() { return; }
  PROMPT_COMMAND=${PROMPT_COMMAND%$'\nforty_restore'}  # It may be exported to other shells.
  forty_restore_terminal "$forty_number"
}

# Shows a note's text, and keeps it for the functions below, with the options that follow it. forty
# is looked up now, since the terminal may export another PATH. If it's missing, they do nothing.
forty_open_note() {
  [ -z "$1" ] || builtin printf '%s\n' "$1"
  forty_program=$(unalias forty 2> /dev/null; unset -f forty 2> /dev/null; command -v forty) || :
  forty_options=("${@:2}" --)
  forty_arguments=("${forty_options[@]}" "$1")
}

# Makes the note again, for the next recording.
forty_note() {
  [ -z "$forty_program" ] || "$forty_program" note "${forty_arguments[@]}" || :
}

# Without its folder, a terminal's function returns before it gets that far.
forty_note_if_gone() {
  [ -x "$1/." ] || forty_note
}

# Makes it before a foreground command, with the variables that the prompt gets afterward.
forty_note_ahead() {
  if [ -n "$forty_program" ] && (
    [ $# = 0 ] || export "$@"
    exec "$forty_program" note --ahead "${forty_arguments[@]}"
  ); then
    forty_arguments=(--)  # By then, you may have given it another text, or other options.
  else
    forty_arguments=("${forty_options[@]}")
  fi
}

# Without a trap, Ctrl-C in a foreground command would also end its terminal's restoration.
forty_catch_interrupt() {
  forty_own_trap=$(trap -p INT)
  [ -n "$forty_own_trap" ] || trap : INT
}

forty_release_interrupt() {
  [ -n "$forty_own_trap" ] || trap - INT
}

# A window gets the variables of this shell, and those of the shell that started tmux.
forty_check_fresh() {
  if tmux show-environment -g FORTY_RESTORED > /dev/null 2>&1; then
    echo "tmux was started from a restored terminal, and would give its variables to the others." >&2
    echo "Close all of tmux's sessions, and then run this in a fresh terminal." >&2
    return 2
  elif [ -n "${FORTY_RESTORED-}" ]; then
    echo "A terminal has been restored in this shell, and its variables would reach the others." >&2
    echo "Run this in a fresh terminal. If you're in tmux, a new window will do." >&2
    return 2
  fi
}

open_everything() (
  forty_check_fresh || exit
  command -v tmux > /dev/null || { echo "This needs tmux. See the top of the file." >&2; exit 1; }
  plan=$(realpath -- "${BASH_SOURCE[0]}") || exit
  case ${SHELL-} in */bash | */zsh) shell=$SHELL ;; *) shell=bash ;; esac
  failed=0
  forty_names=()
  forty_name_windows
  open_projects
  exit "$failed"
)

if [ $# != 0 ]; then
  forty_restore_terminal "$1"
elif [[ $- != *i* || -z ${FORTY_TERMINAL-} ]]; then
  open_everything
else
  forty_number=$FORTY_TERMINAL
  unset FORTY_TERMINAL
  echo "If this isn't restored after your startup files, type: . \"\$FORTY_PLAN\" $forty_number"
  if [ -e ~/.bashrc ]; then . ~/.bashrc; fi  # In a function, what it declares would be local.
  forty_await_prompt
fi
