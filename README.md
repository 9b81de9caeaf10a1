# purger
Deletes mail from a tree of maildirs once its category's retention period has ended. A legal hold on
any message protects its whole thread, including replies that arrive later. It runs on Linux.

## Running it
Build it with `stet build`, which writes tmp/main, and install that as `purger`. Then write a policy:

    # A period is a number of days, months or years, or forever.
    category newsletters: 1 month
    category invoices: 7 years

    # A folder is a maildir's path in the archive. The top one is "."
    folder .Newsletters: newsletters
    folder Accounts/Invoices: invoices

    # Smith v. Jones
    hold <1234@example.com>

See what would go and why:

    purger mail --policy policy --audit audit.log --dry-run

    delete .Newsletters/cur/1 <77@shop.example>: dated 2026-10-01, and category newsletters is kept for 1 month
    keep Accounts/Invoices/cur/2 <1234@example.com>: expired, but the hold on <1234@example.com> covers its thread
    would delete 1; kept 1 on hold, 0 not expired, 0 with a bad date, 0 with no category

Then have cron run this nightly. It prints only the summary.

    purger mail --policy policy --audit audit.log

Each deletion first adds a line to the audit log:

    {"event":"delete","time":"2027-01-07T03:00:00.120Z","path":".Newsletters/cur/1","id":"77@shop.example","links":[],"date":"2026-10-01T10:00:00.000Z","category":"newsletters","retention":"1 month"}

**Keep the whole audit log, and don't rotate it.** Later runs read it to learn how deleted messages
joined their threads.

It exits with 0 if all went well, with 1 if it had to stop or couldn't remove a file, and with 2 for a
mistake in the command line or the policy. A million messages take about 15 s and 550 MB to scan, and
each deletion waits for the disk.

## What's proved
These hold for the headers and the policy as they were read.
- Messages that are joined by a chain of links, of any length and added in any order, share a thread.
- The decision is never to delete a message if such a chain joins it to a held one.
- The decision is to delete a message only if its age exceeds the period of its folder's category. A
  month is never under 28 days, or a year under 365.
- A file is removed only if the latest decision was to delete it, and only after its audit line has
  been appended. The program has no other way to remove or overwrite a file.
- A dry run removes nothing and writes no audit line.

## What's only tested
- Finding the messages, reading their IDs and dates, and reading the policy, the clock and the audit log.
- That an ID in MIME encoded words counts as the plain one does. Tests draw the ways of spelling it.
- That expired mail does go, and that a dry run lists just that. Whole runs are compared with a plain
  model of the spec.
- That the audit line is on the disk before the removal, through kills, power cuts and disk errors.
- That a reply, a move or a hold in the middle of a run is noticed, and that two runs take turns.

The last look at the archive and the policy comes just before each removal. A change in the instant
between the two is too late for that message. Mail is followed by inotify, so run the purger on the
machine that delivers it: over NFS, it won't notice what other machines deliver during a run.
