#!/bin/sh
# Tests the output and exit codes of the built program, $PROGRAM. It runs in an empty folder.
set -eu

# Runs a command, saves what it prints in the files out and err, and checks its exit code.
expect_exit() {
  expected_code=$1
  shift
  code=0
  "$@" > out 2> err || code=$?
  if [ "$code" != "$expected_code" ]; then
    echo "$*: expected exit code $expected_code, but got $code: $(cat err)"
    exit 1
  fi
}

expect_text() {
  grep -qF -- "$2" "$1" || { echo "expected '$2' in $1, but got: $(cat "$1")"; exit 1; }
}

# mail PATH ID DATE [REFERENCES]
mail() {
  mkdir -p "$(dirname "mail/$1")"
  printf 'Message-ID: <%s>\nDate: %s\nReferences: %s\n\nHello.\n' "$2" "$(date -R -d "$3")" "${4:-}" > "mail/$1"
}

cat > policy <<END
category newsletters: 1 month
folder News: newsletters
hold <held@x>
END

mail News/cur/held held@x '1 year ago'
mail News/cur/reply reply@x '2 months ago' '<held@x>'
mail News/cur/young young@x '27 days ago'
mail News/cur/old old@x '32 days ago'
mail "News/new/$(printf 'not-utf8-\377')" odd@x '1 year ago'
mkfifo mail/News/cur/pipe

expect_exit 0 "$PROGRAM" mail --policy policy --audit audit --dry-run
test ! -e audit
test ! -e mail/purger-links
expect_text out 'delete News/cur/old <old@x>'
expect_text out 'would delete 2; kept 2 on hold, 1 not expired'

# A link may lead to mail that isn't seen.
ln -s News mail/Linked
expect_exit 1 "$PROGRAM" mail --policy policy --audit audit
expect_text err 'mail/Linked'
rm mail/Linked

# Nothing is deleted without a lasting record.
expect_exit 1 "$PROGRAM" mail --policy policy --audit /dev/null
test -e mail/News/cur/old

# Both runs stop if that record has no folder, though the program's limits don't list the folder.
ln -s no/log link-outside
ln -s mail/no/log link-inside
for log in no/log mail/no/log policy/log no/ link-outside link-inside; do
  for kind in --dry-run ''; do
    expect_exit 1 "$PROGRAM" mail --policy policy --audit "$log" $kind
    expect_text err "\"$log\""
    test ! -s out
    test ! -e mail/purger-links
  done
done

mkdir logs
expect_exit 0 "$PROGRAM" mail --policy policy --audit logs/log --dry-run
test ! -s err
test ! -e logs/log

# Nor may that record be a message or the links, by any name.
ln mail/News/cur/held hard-link
ln -s mail/News/new/log dangling-link
ln -s mail/News/cur linked-folder
for log in hard-link dangling-link linked-folder/log linked-folder/../../purger-links; do
  expect_exit 2 "$PROGRAM" mail --policy policy --audit "$log"
  expect_text err 'the audit log'
done

expect_exit 0 "$PROGRAM" mail --policy policy --audit audit
expect_text out 'deleted 2; kept 2 on hold, 1 not expired'
expect_text audit '"id":"old@x"'
expect_text audit '"id":"odd@x"'
test "$(find mail -type f | sort | tr '\n' ' ')" = 'mail/News/cur/held mail/News/cur/reply mail/News/cur/young mail/purger-links '

# The hold still reaches its reply's reply once that reply and the audit log have gone.
mail News/cur/last last@x '1 year ago' '<reply@x>'
rm mail/News/cur/reply audit
expect_exit 0 "$PROGRAM" mail --policy policy --audit audit
expect_text out 'deleted 0; kept 2 on hold, 1 not expired'

# Nothing but a regular file will do for the links.
mv mail/purger-links links
for make in mkdir mkfifo 'ln -s ../links'; do
  $make mail/purger-links
  expect_exit 1 timeout 60 "$PROGRAM" mail --policy policy --audit audit
  expect_text err 'mail/purger-links'
  rm -r mail/purger-links
done
mv links mail/purger-links

# --only takes a folder's name byte for byte, and an empty maildir will do.
odd=$(printf 'not utf8 \377')
mkdir -p "mail/$odd/new"
expect_exit 0 "$PROGRAM" mail --policy policy --audit audit --only "$odd"
expect_text out 'deleted 0; kept 0 on hold, 0 not expired'
expect_exit 2 "$PROGRAM" mail --policy policy --audit audit --only "$PWD/mail/News"

expect_exit 0 "$PROGRAM" --help
expect_text out usage
expect_text out '--only FOLDER'
