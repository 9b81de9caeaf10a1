# purger
Deletes mail from a tree of maildirs once its category's retention period has ended. A legal hold on
any message protects its whole thread, including replies that arrive later. It runs on Linux.

## Running it
Build it with `stet build`, which writes tmp/main, and install that as `purger`. Then write a policy:

    # A period is a number of days, months or years, or forever.
    category newsletters: 1 month
    category invoices: 7 years

    # A folder is a maildir's path in the archive. The top one is "."
    folder .Newsletters: newsletters
    folder Accounts/Invoices: invoices

    # Smith v. Jones
    hold <1234@example.com>

See what would go and why:

    purger mail --policy policy --audit audit.log --dry-run

    delete .Newsletters/cur/1 <77@shop.example>: dated 2026-10-01, and category newsletters is kept for 1 month
    keep Accounts/Invoices/cur/2 <1234@example.com>: expired, but the hold on <1234@example.com> covers its thread
    would delete 1; kept 1 on hold, 0 not expired, 0 with a bad date, 0 with no category

Then have cron run this nightly. It prints only the summary.

    purger mail --policy policy --audit audit.log

Each deletion first adds a line to the audit log:

    {"event":"delete","time":"2027-01-07T03:00:00.120Z","path":".Newsletters/cur/1","id":"77@shop.example","links":[],"date":"2026-10-01T10:00:00.000Z","category":"newsletters","retention":"1 month"}

**Back up `purger-links` with the archive.** In that file, at the archive's top, each real run that
finishes remembers every link in the mail and in the audit log. So a hold still reaches across a message
that has gone, whoever removed it. Mail that comes and goes between real runs leaves no links. If the
file is missing, the run takes itself for the first. If it's damaged, or can't be read or written, the
run stops and names it.

The audit log may be rotated between runs, once a real run has finished and written `purger-links`.
It can't be that file, or a message in the archive.

Compressed or encrypted mail isn't opened. One such file stops every run while anything is held.

A message's age begins at the latest date in its Date and Received fields. A date that can't be read,
such as one in ISO 8601 or with a zone but no time, is passed over. So a message can go early if its
latest Received date is unreadable and its other dates are too old.

It exits with 0 if all went well, with 1 if it had to stop or couldn't remove a file, and with 2 for a
mistake in the command line or the policy. A million messages take about 18 s and 750 MB to scan, and
50 MB in `purger-links`. Each deletion waits for the disk.

## What's proved
**The verdict on a message,** for any headers and policy, in whatever order the mail was added:
- It's never to delete if a chain of links, of any length, joins the message to a held ID. The chain
  may pass through messages that are absent or were deleted.
- It's to delete only if the message's age exceeds the period of its folder's category. A month is
  never under 28 days, or a year under 365.
- It is to delete if the message has expired and no hold reaches it, for dates in the years 0 to 9999.
- IDs share a thread if a chain of links joins them, and unrelated threads stay apart.

**What's remembered:**
- A real run that finishes has saved every link that it read, from the mail, the audit log or
  `purger-links`. When the saved bytes are read back, both ends of each link are in one thread.
- Given those, a later verdict is never to delete a message that any chain of old and new links joins to
  a held ID, even if all the old mail has gone.

**When a file is removed:**
- The latest verdict was to delete the message that was read from that path, as of the time that the
  clock gave when the run began.
- That verdict had the policy as it was last read from the `--policy` file. Each line there that
  begins with the word `hold` gave a hold, where lines end in LF or CR LF.
- It had every message that had been read. Each path in the archive's listing had been looked at, and
  a message's file was passed over only if it had gone.
- It had the links from each undamaged line of the `--audit` file, which had been read to its end.
- It had the links in `purger-links`, unless that file was missing.
- This run had saved the message's own links there.
- The last line added to the `--audit` file has the message's path, ID, links, date and category. That
  ID and those links read back from the line unchanged.
- After that line was added, the run looked again for changes to the archive and the policy.

The program has no other way to remove a file, and replaces none but `purger-links`. Announcing or
canceling a deletion adds to no file but the `--audit` one. A dry run removes nothing, saves nothing and
writes no audit line. A message's outcome is "deleted" only if its removal succeeded. Adding up the
outcomes is only tested.

The proofs take Stet's libraries and the system's answers on trust: the clock's time, what a listing
or a file holds, and that an append, a save or a removal did what it reported.

## What's only tested
- Which paths count as messages, and of which folder.
- Reading a message's IDs and date from its header, and the policy's categories and periods from its text.
  Tests draw damaged brackets, comments, line ends, and dates with a fraction of a second or no time.
- That any other line break inside a policy line stops the run, and that a compressed or encrypted
  message does while anything is held.
- That an ID in MIME encoded words counts as the plain one does, in a header or an old audit line.
  Tests draw the ways of spelling it.
- That a run judges every message and acts on each verdict, that a dry run lists just what would go,
  and that a hold on an unknown ID stops both. Whole runs are compared with a plain model of the spec,
  over several nights, with holds and replies that come after part of a thread has gone, and with
  others removing or replacing mail and rotating or damaging the audit log.
- That `purger-links` joins no unrelated threads, makes its IDs known, and grows only with new links.
  That cutting it short, or flipping any one bit, stops the run.
- That an audit log is refused just if it is, or would be, a message or `purger-links`. Tests try each
  kind of place under each kind of spelling and link.
- That the audit line and the links are on the disk before the removal, and that later runs go on,
  through kills, power cuts and disk errors.
- That a reply, a move or a replaced file in the middle of a run is noticed, that a symbolic link stops
  it, and that two runs take turns.

The last look at the archive and the policy comes just before each removal. A change in the instant
between the two is too late for that message. Mail is followed by inotify, so run the purger on the
machine that delivers it: over NFS, it won't notice what other machines deliver during a run.
