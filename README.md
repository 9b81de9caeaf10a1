# purger
purger deletes archived mail once its retention period has ended, unless it's under a legal hold. It's for a
firm that keeps its mail in maildir folders on Linux, and has to delete newsletters after a month, say, and
invoices after seven years.

A hold on one message, or on a person's mail, protects the whole thread, including replies that arrive later.
Each deletion is written to an audit log first, and a dry run shows what would go and why.

## Try it
From the top of this project, build the program and copy it to an empty folder.

```sh
stet build
demo=$(mktemp -d)
cp tmp/main "$demo/purger"
cd "$demo"
```

Make an archive of four messages: an old newsletter, today's newsletter, an old invoice and a reply to it.

```sh
mkdir -p mail/News/cur mail/Invoices/cur
old='Date: Mon, 2 Mar 2015 10:00:00 +0000'
printf '%s\n' 'Message-ID: <march@shop.example>' "$old" > mail/News/cur/1
printf '%s\n' 'Message-ID: <today@shop.example>' "Date: $(date -R)" > mail/News/cur/2
printf '%s\n' 'Message-ID: <bill@firm.example>' "$old" > mail/Invoices/cur/3
printf '%s\n' 'Message-ID: <reply@client.example>' "$old" \
  'In-Reply-To: <bill@firm.example>' > mail/Invoices/cur/4
```

Write a policy, which says how long each folder's mail is kept, and puts a hold on the invoice.

```sh
cat > policy <<'END'
category newsletters: 1 month
category invoices: 7 years
folder News: newsletters
folder Invoices: invoices

matter Smith v. Jones
hold <bill@firm.example>
END
```

Ask what would go. A dry run changes nothing, and lists every message but those that are too young.

```sh
./purger mail --policy policy --audit audit.log --dry-run
```
```text
keep Invoices/cur/3 <bill@firm.example>: expired, but the hold on <bill@firm.example> covers its thread
keep Invoices/cur/4 <reply@client.example>: expired, but the hold on <bill@firm.example> covers its thread
delete News/cur/1 <march@shop.example>: dated 2015-03-02, and category newsletters is kept for 1 month
would delete 1; kept 2 on hold, 1 not expired, 0 with a bad date, 0 with no category
```

Now do a real run, which deletes the old newsletter. This is the command to have cron run each night.

```sh
./purger mail --policy policy --audit audit.log
```
```text
deleted 1; kept 2 on hold, 1 not expired, 0 with a bad date, 0 with no category
```

Before it removed the file, it added a line like this one to audit.log.

```json
{"event":"delete","time":"2027-01-07T03:00:00.120Z","path":"News/cur/1","id":"march@shop.example","links":[],"date":"2015-03-02T10:00:00.000Z","category":"newsletters","retention":"1 month"}
```

purger exits with 0 if all went well, with 1 if it had to stop or couldn't remove a file, and with 2 for a
mistake in the policy or the command line. A second `--policy`, `--audit` or `--only` is such a mistake, even
with the same value. Read [the limits](#limits) before you use it on real mail.

## The policy
| Line | What it means |
|-|-|
| `category NAME: PERIOD` | Mail in this category is kept for a number of days, months or years, or `forever`. |
| `folder PATH: NAME` | The maildir at this path in the archive is in that category. The top one is `.`. |
| `matter NAME` | The holds below belong to this legal matter. Any above the first belong to `(none)`. |
| `hold <ID>` | The message with this Message-ID is held. |
| `hold person ann@client.example` | Each message that has this address is held. |
| `hold person @client.example from 2015-03-01 to 2015-03-31` | So is each with any address at exactly that domain, within those dates. Either date may be left out. |
| `# text` | This is a comment. |

A message's age begins at the latest date in its Date and Received fields. Its *links* are the IDs in its
In-Reply-To and References fields, and they join messages into threads.

A person hold *matches* a message that has the address in From, Sender, Reply-To, To, Cc, Bcc, their Resent-
forms or Delivered-To, even in a display name, a comment or encoded words. ASCII case is ignored, and no ASCII
letter, digit or any of `._+-` may touch either end. Its range of dates opens as the first day begins in
UTC+14, and closes as the last day ends in UTC-12. A message is outside it only if all its readable dates
come before it, or all come after.

A hold of either kind that matches nothing may be mistyped, so it stops every run.

## Listing what's held
Add `--holds` to list the files that each matter holds. That changes nothing. A file is `direct` if the
matter holds its ID or one of its people, and each file counts once in the total.

```sh
./purger mail --policy policy --audit audit.log --holds
```
```text
matter Smith v. Jones: 2 held
  Invoices/cur/3 <bill@firm.example>: direct
  Invoices/cur/4 <reply@client.example>: by thread
total: 2 held
```

## Purging one mailbox
Add `--only FOLDER` to a dry run or a real one, and it deletes, lists and counts just the messages in that
folder and below it. Paths are still given from the archive's top. The whole archive is still read, since a
hold in one mailbox protects its thread in the others.

```sh
./purger mail --policy policy --audit audit.log --only News --dry-run
```
```text
would delete 0; kept 0 on hold, 1 not expired, 0 with a bad date, 0 with no category
```

FOLDER is spelled as in a `folder` line, and may end in one slash. `ann` covers `ann/.Sent` but not `anna`,
`.Clients` doesn't cover `.Clients.Smith`, and `.` is the whole archive. The run exits with 2 and changes
nothing if there's no maildir (a folder with `cur` or `new` in it) at or below FOLDER. It does the same for an
empty or absolute FOLDER, a `..` part, or `--only` with `--holds`. **A nightly run without `--only` takes
every mailbox,** so don't start that until everyone has signed off.

## What to back up
**Back up `purger-links` with the archive.** In that file, at the archive's top, each real run that finishes
remembers every link in the mail and in the audit log, and every match of a person hold. So a thread stays
held after a linking or matching message has gone, whoever removed it. If the file is damaged, or can't be
read or written, the run stops and names it.

If you change a `hold person` line, it holds each remembered match that it could have made. If you remove the
line, its mail is released, and putting it back holds all that's left again.

You may rotate the audit log between runs, once a real run has finished and written `purger-links`. The log
can't be that file, or a message in the archive. If its folder is missing, a dry run and a real run both stop
with exit 1, even when nothing is due.

## Limits
**A hold can miss mail.**
- A person hold doesn't look in `Envelope-To`, `X-Original-To` or `Return-Path`, and one on
  `ann@client.example` doesn't match `ann+x@client.example`.
- Addresses that no hold matched aren't stored, so mail that went before a person hold was placed can't match it.
- Mail that comes and goes between real runs leaves no links.
- If `purger-links` is missing, the run takes itself for the first.
- A run doesn't read the `purger-links` of an archive inside its own. So purge one mailbox with
  `mail --only ann`, and not by naming `mail/ann` as the archive.
- A run last looks at the archive and the policy just before each removal. A change in the instant between
  the two is too late for that message.
- New mail is noticed through inotify, so run the purger on the machine that delivers it. Over NFS, it won't
  notice what other machines deliver during a run.

**A message's age can be wrong.**
- A date from a wrong clock is believed. Mail whose only date is in 1970 goes at once, and a Date in 2099
  keeps mail that was received in 2015.
- A date that can't be read, such as one in ISO 8601 or with a zone but no time, is passed over. So a message
  can go early if its latest Received date is unreadable and its other dates are too old.

**Mail can be kept too long.**
- Compressed or encrypted mail isn't opened. One such file stops every run while anything is held.
- A symbolic link anywhere in the archive stops every run, and so does a message or folder that can't be read.
- A message with no Message-ID goes by its file's name, so two of those with the same name share a thread,
  even if they're unrelated.
- What's remembered can't always tell two addresses apart, and then the mail is kept, even if the message is
  still there. That's so if one is the other with more joined on by a character such as `'`, `=` or `é`. A
  line for `o'brien@client.example` keeps what was remembered for `brien@client.example`. Under a domain hold,
  older purgers remembered only what follows such a character. For their matches, that line keeps `d'brien@`
  too, and one for `josé@` keeps `rené@`. A line for `josé@` also keeps any quoted name, such as
  `"Ann Smith"@client.example`, whichever purger remembered it.

**The files need some care.**
- If the disk fails just after a removal, the audit log may have a `cancel` line for a file that has gone.
  Otherwise that line means that the deletion above it didn't happen.
- Under the usual umask, everyone can read the audit log and `purger-links`, which shows whose mail is held.
- A matched address stays in `purger-links` for good, even after its hold is removed. Once that file has a
  match, a purger from before there were person holds takes it for damaged.
- The policy can't be a pipe, since it's read again during the run.
- If a mailbox is itself named `new` or `cur`, the files beside its `cur` are taken for its parent's mail, and
  may be deleted.
- A dry run needs no right to write, so it can't foresee a write being refused, whether to the audit log, to
  `purger-links` or to remove a message.

**A large or busy archive takes longer.**
- A million messages take about 18 s and 750 MB to scan, and 50 MB in `purger-links`. A million matches add
  about 600 MB, and 130 MB to that file. Each deletion waits for the disk.
- Thousands of holds are slow. On a million messages they can take minutes.
- A steady import of mail delays a run, and `--holds` most of all. It may not finish until the import stops.
- A message that's renamed during a run, as when it's marked as read, may be counted twice.

## What's proved
Stet's prover checks these rules for every possible input. They start from what the purger has read: each
message's IDs, dates and held addresses, and the policy's categories. **Reading those is only tested,** so a
link or an address that's missed protects nothing.

**Each message is judged by these rules,** in whatever order the mail came.
- It's kept if a chain of links, of any length, joins it to a held ID, or to a message that a person hold
  matches, present or remembered. The chain may pass through messages that are absent or were deleted.
- It's kept until its age exceeds the period of its folder's category. A month is never under 28 days, or
  a year under 365.
- It's picked for deletion if it has expired and no hold reaches it, for dates in the years 0 to 9999.
- IDs share a thread just if a chain of links joins them.

**Links and matches are remembered.**
- A real run that finishes has saved every link that it read, from the mail, the audit log or
  `purger-links`. A later run that reads that file follows those links, even if all the old mail has gone.
- It has also saved every match for a person hold, old or new, and they read back unchanged.
- A person hold's dates run from its first day in UTC+14 to its last in UTC-12, and widening them
  releases no match.
- A remembered match holds its thread under each line that's judged able to have made it. That this takes
  in every line that would have matched the address is only tested.

**`--holds` picks the held files.**
- It picks all those that a chain of links joins to a hold, and none from a thread that no hold reaches.
- A matter gets just those whose thread has one of its IDs or matches, and each is in some matter.
- Leaving out files that have gone, marking files `direct`, and printing and counting them are only tested.

**`--only FOLDER` stays in that folder.**
- No file outside FOLDER is removed, and no message outside it is listed, or counted as kept or deleted.
- A maildir is covered just if it's FOLDER or below it, going by whole names.
- The other rules here still apply, so a hold in one mailbox protects its thread in FOLDER.

**All of this has happened before a file is removed.**
- The message that was read from that path has been picked for deletion, as of the time that the run began.
- That decision used the `--policy` file as it was last read. No line there that begins with the word
  `hold` was dropped, where lines end in LF or CR LF.
- It used every message in the run's listing of the archive, apart from files that had gone. That the
  listing takes in every folder is only tested.
- It used the links in every undamaged line of the `--audit` file, and the links and matches in
  `purger-links`, unless that file was missing.
- This run has saved the message's own links in `purger-links`.
- The last line added to the `--audit` file has the message's path, ID, links, date and category. That
  ID and those links read back from the line unchanged.
- After adding that line, the run has looked again for changes to the archive and the policy. That it
  then reads a reply which has just arrived is only tested.

**A run changes little else.**
- It has no other way to remove a file, and replaces none but `purger-links`.
- Announcing or canceling a deletion adds to no file but the `--audit` one.
- A dry run or `--holds` removes nothing, saves nothing and writes no audit line.
- A real run takes a message as deleted only if its removal succeeded. The summary's sums are only tested.

The proofs take Stet's libraries and the system's answers on trust: the clock's time, what a listing
or a file holds, and that an append, a save or a removal did what it reported.

## What's only tested
Tests try these on chosen and generated examples, but no proof covers them.
- The right paths count as messages, each of the right folder.
- A message's IDs and date are read from its header, and the policy's categories and periods from its text.
  The tests use damaged brackets, comments, odd line ends, stray lines, and dates that are wrapped or have a
  fraction of a second or no time.
- An ID in MIME encoded words counts as the plain one does, in a header or an old audit line. The tests vary
  how it's spelled, and where an encoded ID or address is cut short.
- A person hold matches the right addresses, and no others are stored. Each hold is in the right matter, and
  a dry run names the right hold.
- A run judges every message and acts on each verdict, a dry run lists just what would go, and a hold on an
  unknown ID or person stops both. Whole runs are compared with a plain model of the spec over several nights,
  while holds and replies come late, and others remove or replace mail and rotate or damage the audit log.
  The model also checks `--holds` and `--only`.
- A wrong use of `--only` is refused, and so is a second `--policy` or `--audit`.
- A run stops at a symbolic link, at a policy line with a line break other than LF or CR LF, and at a
  compressed or encrypted message while anything is held.
- `purger-links` joins no unrelated threads, makes its IDs known, and grows only with new links or matches,
  apart from its checksum's digits. Cutting it short, or flipping any one bit, stops the run.
- An audit log is refused just if it is, or would be, a message or `purger-links`, by any spelling or link.
  A missing folder for it stops a dry run and a real one.
- The audit line and the links are on the disk before the removal, and later runs go on, through kills, power
  cuts and disk errors.
- A reply, a held person's mail, a move or a replaced file in the middle of a run is noticed, and two runs
  take turns.

## Working on it
`stet test` runs the quick tests. A change has to pass `stet prove --thorough`, and then
`stet test --thorough --scripts`. SPEC.md is the owner's brief, and NOTES.md has the finer rules.

| To find | Look in |
|-|-|
| The command line, and the steps of a run | src/main.stet, src/purge.stet and src/scan.stet |
| The decision about each message | src/archive.stet, which uses threads.stet, people.stet and retention.stet |
| How a header is read | src/header.stet and src/header/ |
| The audit log and `purger-links` | src/audit.stet, src/links.stet and src/old_ids.stet |
| The tests of whole runs, and the slow model | src/runs/, with their helpers in src/main.tests |
| The tests of the built program, including the example above | test/ |
