#!/bin/sh
# Changes the archive in the middle of a run, on the real kernel. The run is held just before its
# first audit line, by the lock on the audit log.
set -eu

# mail PATH ID [REFERENCES]
mail() {
  mkdir -p "$(dirname "$1")"
  printf 'Message-ID: <%s>\nDate: 1 Jan 2015 10:00 GMT\nReferences: %s\n\nHello.\n' "$2" "${3:-}" > "$1"
}

# during_run EXIT_CODE COMMAND: the command has to save a message that the run is about to delete.
during_run() {
  rm -rf mail audit
  printf 'category news: 1 month\nfolder News: news\nhold <held@x>\nhold person ann@x\n' > policy
  mail mail/Inbox/cur/held held@x
  printf 'From: ann@x\n\n' > mail/Inbox/cur/ann
  mail mail/News/cur/victim victim@x

  exec 9> audit
  flock 9
  timeout 100 "$PROGRAM" mail --policy policy --audit audit > out 2>&1 9>&- &
  run=$!

  # It has finished its scan once it has the audit log open for writing.
  program=
  until [ -n "$program" ] && ls -l "/proc/$program/fd" 2> /dev/null | grep -q '^l.w.*/audit$'; do
    kill -0 "$run"
    sleep 0.05
    program=$(grep -ls "^PPid:.$run\$" /proc/[0-9]*/status | cut -d/ -f3)
  done

  "$2"
  exec 9>&-
  code=0
  wait "$run" || code=$?
  if [ "$code" != "$1" ] || [ -z "$(find mail -name victim)" ] || ! grep -q '"cancel"' audit; then
    echo "$2: exit code $code: $(cat out audit)"
    exit 1
  fi
}

deliver_reply() {
  mail mail/Inbox/tmp/late late@x '<held@x> <victim@x>'
  mv mail/Inbox/tmp/late mail/Inbox/cur/late
}

deliver_from_ann() {
  printf 'From: ann@x\nIn-Reply-To: <victim@x>\n\n' > mail/Inbox/cur/late
}

import_folder() {
  mail imported/A/cur/first first@x
  (cd imported/A/cur && seq 5000 | xargs touch)
  mail imported/Z/cur/late late@x '<held@x> <victim@x>'
  mv imported mail/
}

# The kernel's queue holds 16,384 changes by default, so it drops the reply's.
overflow_queue() {
  (cd mail/Inbox/cur && seq 20000 | xargs touch)
  deliver_reply
}

refile_victim() { mv mail/News/cur/victim mail/Inbox/cur/; }
replace_victim() { mail mail/News/cur/victim another@x; }
place_hold() { echo 'hold <victim@x>' >> policy; }

during_run 0 deliver_reply
during_run 0 deliver_from_ann
during_run 0 import_folder
during_run 0 overflow_queue
during_run 0 refile_victim
during_run 0 replace_victim
during_run 1 place_hold
