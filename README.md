# purger
Deletes mail from a tree of maildirs once its category's retention period has ended. A legal hold on
any message, or on a person's mail, protects its whole thread, including replies that arrive later. It
runs on Linux.

## Running it
Build it with `stet build`, which writes tmp/main, and install that as `purger`. Then write a policy:

    # A period is a number of days, months or years, or forever.
    category newsletters: 1 month
    category invoices: 7 years

    # A folder is a maildir's path in the archive. The top one is "."
    folder .Newsletters: newsletters
    folder Accounts/Invoices: invoices

    # A hold belongs to the nearest matter above it, or else to "(none)".
    matter Smith v. Jones
    hold <1234@example.com>
    hold person ann@client.example
    hold person @client.example from 2015-03-01 to 2015-03-31

See what would go and why:

    purger mail --policy policy --audit audit.log --dry-run

    delete .Newsletters/cur/1 <77@shop.example>: dated 2026-10-01, and category newsletters is kept for 1 month
    keep Accounts/Invoices/cur/2 <1234@example.com>: expired, but the hold on <1234@example.com> covers its thread
    would delete 1; kept 1 on hold, 0 not expired, 0 with a bad date, 0 with no category

Then have cron run this nightly. It prints only the summary.

    purger mail --policy policy --audit audit.log

A run has one policy and one audit log. With a second `--policy` or `--audit`, even for the same file, it
exits with 2 and changes nothing.

Each deletion first adds a line to the audit log:

    {"event":"delete","time":"2027-01-07T03:00:00.120Z","path":".Newsletters/cur/1","id":"77@shop.example","links":[],"date":"2026-10-01T10:00:00.000Z","category":"newsletters","retention":"1 month"}

To purge one mailbox at a time, add `--only FOLDER` to a dry run or a real one. It then deletes, lists and
counts just the messages in that folder and below it. Paths are still given from the archive's top.

    purger mail --policy policy --audit audit.log --only ann --dry-run

FOLDER is spelled as in a `folder` line, and may end in one slash. `ann` covers `ann/.Sent` but not `anna`,
`.Clients` doesn't cover `.Clients.Smith`, and `.` is the whole archive. The run exits with 2 and changes
nothing if there's no maildir (a folder with `cur` or `new` in it) at or below FOLDER. So it does for an
empty or absolute FOLDER, a `..` part, a second `--only`, or `--only` with `--holds`. The whole archive is
still read, since a hold in one mailbox protects its thread in the others. **A nightly run without `--only`
takes every mailbox,** so don't start that until everyone has signed off.

To list the files that each matter holds, add `--holds`. That changes nothing. A file is `direct` if the
matter holds its ID or one of its people, and counts once in the total.

    purger mail --policy policy --audit audit.log --holds

    matter Smith v. Jones: 2 held
      Accounts/Invoices/cur/2 <1234@example.com>: direct
      Accounts/Invoices/cur/3 <1235@example.com>: by thread
    total: 2 held

**A person hold** matches a message that has the address in From, Sender, Reply-To, To, Cc, Bcc, their
Resent- forms or Delivered-To, even in a display name, a comment or encoded words. ASCII case is ignored,
and no ASCII letter, digit or any of `._+-` may touch either end. `@client.example` matches any address at
exactly that domain. Either date may be left out. The range opens as its first day begins in UTC+14, and
closes as its last day ends in UTC-12. A message is outside it only if all its readable dates come before
it, or all come after. A hold that matches nothing may be mistyped, so it stops every run.

Each real run that finishes remembers its matches in `purger-links`, so a thread stays held after the
matching message goes. Addresses that no hold matched aren't stored, so **mail that went before a hold was
placed can't match it.** Once that file has a match, an older purger takes it for damaged.

If a line is changed, it holds each remembered match that it could have made. **What's remembered can't
always tell two addresses apart, and then the mail is kept,** even if the message is still there. That's
so if one is the other with more joined on by a character such as `'`, `=` or `é`. A line for
`o'brien@client.example` keeps what was remembered for `brien@client.example`. Under a domain hold,
older purgers remembered only what follows such a character. For their matches, that line keeps `d'brien@`
too, and one for `josé@` keeps `rené@`. A line for `josé@` also keeps any quoted name, such as
`"Ann Smith"@client.example`, whichever purger remembered it.

A match stays remembered after its `hold person` line is removed. The mail is released, and putting the
line back holds all that's left of it again. So a matched address is stored for good.

**Back up `purger-links` with the archive.** In that file, at the archive's top, each real run that
finishes remembers every link in the mail and in the audit log. So a hold still reaches across a message
that has gone, whoever removed it. Mail that comes and goes between real runs leaves no links. If the
file is missing, the run takes itself for the first. If it's damaged, or can't be read or written, the
run stops and names it.

The audit log may be rotated between runs, once a real run has finished and written `purger-links`.
It can't be that file, or a message in the archive. If its folder is missing, a dry run and a real run both
stop with exit 1, even when nothing is due. A dry run needs no right to write, so **it can't foresee a
write being refused,** whether to the audit log, to `purger-links` or to remove a message.

Compressed or encrypted mail isn't opened. One such file stops every run while anything is held.

A message's age begins at the latest date in its Date and Received fields. A date that can't be read,
such as one in ISO 8601 or with a zone but no time, is passed over. So a message can go early if its
latest Received date is unreadable and its other dates are too old.

It exits with 0 if all went well, with 1 if it had to stop or couldn't remove a file, and with 2 for a
mistake in the command line or the policy. A million messages take about 18 s and 750 MB to scan, and
50 MB in `purger-links`. A million matches add about 600 MB, and 130 MB to that file. Each deletion waits
for the disk.

## What's proved
These rules start from what the purger has read: each message's IDs, dates and held addresses, and the
policy's categories. **Reading those is only tested,** so a link or an address that's missed protects nothing.

**Whether a message is to be deleted,** in whatever order the mail came:
- It's kept if a chain of links, of any length, joins it to a held ID, or to a message that a person hold
  matches, present or remembered. The chain may pass through messages that are absent or were deleted.
- It's kept until its age exceeds the period of its folder's category. A month is never under 28 days, or
  a year under 365.
- It's picked for deletion if it has expired and no hold reaches it, for dates in the years 0 to 9999.
- IDs share a thread just if a chain of links joins them. A message with no Message-ID goes by its file's
  name, so two of those with the same name share a thread, even if they're unrelated.

**What's remembered:**
- A real run that finishes has saved every link that it read, from the mail, the audit log or
  `purger-links`. A later run that reads that file follows those links, even if all the old mail has gone.
- It has also saved every match for a person hold, old or new, and they read back unchanged.
- A person hold's dates run from its first day in UTC+14 to its last in UTC-12, and widening them
  releases no match.
- A remembered match holds its thread under each line that's judged able to have made it. That this takes
  in every line that would have matched the address is only tested.

**The files that `--holds` picks:**
- They're all those that a chain of links joins to a hold, and none from a thread that no hold reaches.
- A matter gets just those whose thread has one of its IDs or matches, and each is in some matter.
- Leaving out files that have gone, marking files `direct`, and printing and counting them are only tested.

**With `--only`:**
- No file outside FOLDER is removed, and no message outside it is listed, or counted as kept or deleted.
- A maildir is covered just if it's FOLDER or below it, going by whole names.
- The other rules here still apply, so a hold in one mailbox protects its thread in FOLDER.

**Before a file is removed:**
- The message that was read from that path has been picked for deletion, as of the time that the run began.
- That decision used the `--policy` file as it was last read. No line there that begins with the word
  `hold` was dropped, where lines end in LF or CR LF.
- It used every message in the run's listing of the archive, apart from files that had gone. That the
  listing takes in every folder is only tested.
- It used the links in every undamaged line of the `--audit` file, and the links and matches in
  `purger-links`, unless that file was missing.
- This run has saved the message's own links in `purger-links`.
- The last line added to the `--audit` file has the message's path, ID, links, date and category. That
  ID and those links read back from the line unchanged.
- After adding that line, the run has looked again for changes to the archive and the policy. That it
  then reads a reply which has just arrived is only tested.

**What a run can change:**
- It has no other way to remove a file, and replaces none but `purger-links`.
- Announcing or canceling a deletion adds to no file but the `--audit` one.
- A dry run or `--holds` removes nothing, saves nothing and writes no audit line.
- A real run takes a message as deleted only if its removal succeeded. The summary's sums are only tested.

The proofs take Stet's libraries and the system's answers on trust: the clock's time, what a listing
or a file holds, and that an append, a save or a removal did what it reported.

## What's only tested
- Which paths count as messages, and of which folder.
- Reading a message's IDs and date from its header, and the policy's categories and periods from its text.
  Tests draw damaged brackets, comments, line ends, stray lines, and dates that are wrapped or have a
  fraction of a second or no time.
- Which addresses a person hold matches, and that no others are stored. Which matter a hold is in, and
  which hold a dry run names.
- That any other line break inside a policy line stops the run, and that a compressed or encrypted
  message does while anything is held.
- That an ID in MIME encoded words counts as the plain one does, in a header or an old audit line.
  Tests draw the ways of spelling it, and of cutting an encoded ID or address short.
- That a run judges every message and acts on each verdict, that a dry run lists just what would go,
  and that a hold on an unknown ID or person stops both. Whole runs are compared with a plain model of the spec,
  over several nights, with holds and replies that come after part of a thread has gone, and with
  others removing or replacing mail and rotating or damaging the audit log. So is the list of `--holds`,
  as person holds come and go, and so are runs with `--only`, both dry and real.
- Which uses of `--only` are refused, and that a second `--policy` or `--audit` is.
- That `purger-links` joins no unrelated threads, makes its IDs known, and grows only with new links
  or matches, apart from its checksum's digits. That cutting it short, or flipping any one bit, stops the run.
- That an audit log is refused just if it is, or would be, a message or `purger-links`. Tests try each
  kind of place under each kind of spelling and link. That a missing folder for it stops both runs.
- That the audit line and the links are on the disk before the removal, and that later runs go on,
  through kills, power cuts and disk errors.
- That a reply, a held person's mail, a move or a replaced file in the middle of a run is noticed, that a
  symbolic link stops it, and that two runs take turns.

The last look at the archive and the policy comes just before each removal. A change in the instant
between the two is too late for that message. Mail is followed by inotify, so run the purger on the
machine that delivers it: over NFS, it won't notice what other machines deliver during a run.
