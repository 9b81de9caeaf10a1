#!/bin/sh
# Purges a large archive: two threads that are each one long chain, of which one is held at its far
# end, messages with huge headers, and one with a huge body.
#
# This takes seconds, but over a minute with a development build, which rechecks all of an IdMap at
# each addition.
set -eu
count=${MESSAGES:-40000}

mkdir -p mail/News/cur mail/News/new
awk -v count="$count" 'BEGIN {
  for (n = 0; n < count; n++) {
    file = "mail/News/cur/" n
    date = n < count / 10 ? "1 Jan 2015" : "1 Jan 2099"
    printf "Message-ID: <%d@x>\nIn-Reply-To: <%d@x>\nTo: p%d@x\nDate: %s 10:00 GMT\n\nHello.\n", n, n - 2, n, date > file
    close(file)
  }
}'

{
  printf 'Date: 1 Jan 2015 10:00 GMT\n'
  seq -f '(stray line %.0f)' 100000
  printf 'Received: by mx\n'
  seq -f 'stray line %.0f; 1 Jan 2015' 100000
  printf 'References:\n'
  seq -f ' <absent-%.0f@x>' 200000
  printf ' <0@x>\n\n'
} > mail/News/new/long-header

{
  printf 'Date: 1 Jan 2015 10:00 GMT\nReferences:\n'
  seq -f ' =?utf-8?q?<absent-%.0f?= =?utf-8?b?QHg+?= =?utf-8?q?=28?= =?utf-8?q?broken =?' 100000
  printf ' =?utf-8?q?=3C0=40x=3E\n\n'
} > mail/News/new/long-encoded-header

printf 'Date: 1 Jan 2015 10:00 GMT\n\n' > mail/News/new/long-body
truncate -s 20G mail/News/new/long-body

printf 'category news: 1 month\nfolder News: news\nhold <%d@x>\n' $((count - 2)) > policy
outcome="$((count / 20 + 1)); kept $((count / 20 + 2)) on hold,"

"$PROGRAM" mail --policy policy --audit audit --dry-run > out
grep -q "^would delete $outcome" out

"$PROGRAM" mail --policy policy --audit audit > out
grep -q "^deleted $outcome" out
test "$(wc -l < audit)" -eq $((count / 20 + 1))
test -e mail/News/cur/0
test -e mail/News/new/long-header
test -e mail/News/new/long-encoded-header
test ! -e mail/News/cur/1
test ! -e mail/News/new/long-body

# The next night, the held chain has lost its middle, and the audit log has been rotated.
links_size() { sed '2s/^[0-9]\{1,10\}$//' mail/purger-links | wc -c; }  # less the checksum's digits
size=$(links_size)
rm audit "mail/News/cur/$((count / 2))"
"$PROGRAM" mail --policy policy --audit audit > out
grep -q "^deleted 0; kept $((count / 20 + 2)) on hold," out
test "$(links_size)" -eq "$size"

# A small mailbox beside all that. One of its messages is at the other end of the held chain.
mkdir -p mail/ann/cur
printf 'Date: 1 Jan 2015 10:00 GMT\nIn-Reply-To: <0@x>\n\n' > mail/ann/cur/held
printf 'Date: 1 Jan 2015 10:00 GMT\n\n' > mail/ann/cur/expired
echo 'folder ann: news' >> policy
"$PROGRAM" mail --policy policy --audit ann-audit --only ann > out
grep -q "^deleted 1; kept 1 on hold, 0 not expired," out
test "$(ls mail/ann/cur)" = held
rm -r mail/ann

# A matter for each of 200 people, and one for a domain that's on every message in the chains and
# many times over in a huge header.
{
  printf 'Cc:\n'
  seq -f ' p%.0f@x, =?utf-8?q?near=40x.miss?=,' 100000
  printf '\n'
} > mail/News/new/long-list

{
  printf 'category news: 1 month\nfolder News: news\nmatter all\nhold person @x\n'
  for n in $(seq 200); do printf 'matter %d\nhold person p%d@x\n' "$n" $((count - 2 * n + 1)); done
} > policy

"$PROGRAM" mail --policy policy --audit audit --holds > out
test "$(grep -c '^matter ' out)" -eq 201
test "$(tail -n 1 out)" = "total: $(find mail/News -type f | wc -l) held"

# The even chain stays held once all its matching mail has gone.
"$PROGRAM" mail --policy policy --audit audit > out
grep -q "^deleted 0;" out
find mail/News/cur -name '*[02468]' -delete
"$PROGRAM" mail --policy policy --audit audit > out
grep -q "^deleted 0; kept 2 on hold," out
