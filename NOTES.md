# Notes

## Open questions
None.

## Rules that must always hold
1. No message in a thread that contains a held message is ever deleted, whenever that message arrived. A
   message is held if a hold names its ID or a person hold matches it, whether it's present or remembered.
   A stray header line, a word that's cut short or a repeated option makes no exception.
2. A message is deleted only when its age exceeds its category's retention period.
3. Two messages share a thread whenever one names the other in In-Reply-To or References, directly or
   through a chain of such links, and whether the ID is written plainly or in encoded words.
4. Before a message's file is removed, its audit line is written, and its links are on the disk in
   `purger-links`.
5. A dry run changes nothing, and lists just what a real run with the same options would delete.
6. Mail that has expired and isn't protected by a hold does get deleted.
7. Once a real run has finished, no hold loses its reach because a message or the audit log goes, and
   narrowing a hold releases no thread that the new line still covers.
8. No run alters a message that it keeps.
9. `--holds` lists exactly the files that holds protect, and changes nothing.
10. An address that no hold has matched is never stored.
11. With `--only`, no message outside FOLDER is deleted, listed or counted.

## Other rules
- Mail with no readable date, or in a folder with no category, is kept and reported.
- A hold on an ID has a match if a message has or names that ID, or it's in the audit log, or at either end
  of a remembered link. A message with no links leaves no such ID in `purger-links`. Each `hold person` line
  needs a match of its own, even if another line has the same address.
- A run that stops before it has begun to delete remembers nothing, neither links nor matches.
- Every real run writes `purger-links` afresh before it deletes anything, so it needs room for a second
  copy. An empty file is a damaged one.
- A message is a regular file in a folder named cur or new, unless its name begins with a dot.
- A `folder` line covers just that maildir, and not those below it. It comes after its category's line.
- Each copy of a message follows its own folder's category, and a hold covers every copy.
- Months and years are the calendar's, in UTC. A month from 31 January ends on February's last day.
- A date with no known zone is taken in UTC-12, the latest that it could be. One with no time either
  counts as 23:59:59 of its day there, so the dry run, which uses UTC, shows the next day.
- A date with a fraction of a second, after a point or a comma, counts as the next whole second, even if
  the fraction is .000. This rule and the last apply to a person hold's range as well as to a message's age.
- IDs are compared exactly, including their case. Two replies to an absent message share a thread.
- An ID with an @ counts if it has lost one angle bracket. With neither, it counts if its field is just
  a list of IDs, or has no brackets at all. An ID in a comment counts only if a comment is left open, or
  the field has no well-formed ID. An address in a phrase beside an ID is no link, so
  `<a@x>; from ann@x on Monday` names only a@x.
- A field with encoded words (RFC 2047) names every ID and address that it would if it were plain: in the
  Q or B form, in either case, under any label that spells ASCII as ASCII, and split over words and lines.
  An address has to stand whole once it's decoded. Holds, the dry run and the audit log use the decoded ID.
  A plain ID or address counts whatever is encoded beside it, and even inside a broken word. An ID in
  angle brackets that can be read both as it's written and decoded links under both readings.
- A broken word is read as far as it goes, less any part of an escape, and stops nothing. One that lacks its
  end counts as stopping at a space, as running on, into the next word too, and as it's written.
- If an older purger took an encoded word for an ID, it's decoded as the audit log or `purger-links` is read.
  A link that an audit line lacks, or has only part of, is lost.
- An unindented line that isn't a field may be stray, or the rest of the field above. That field's IDs,
  addresses and dates count both with such lines and without. The first piece of a wrapped ID doesn't.
- A whole date counts whatever unindented lines follow it. One that lacks its time or zone gives way to
  the date that those lines make of it. A date that's wrapped over more than 16 of them has to end its field.
- A header with a bare carriage return is read both with that as a line end and without.
- A message with no Message-ID is held by its file's name up to the colon, as the dry run shows it. A
  copy under another name needs its own hold.
- The files that stop a run while anything is held are those in gzip, bzip2, xz, zstd, lz4 or UTF-16, and
  those encrypted by Dovecot or PGP. With no holds, they're kept as having no date. So is a file in a form
  that isn't known, but that stops nothing, and its links aren't seen.
- A policy line that isn't understood stops the run, and so does an edit to the policy during it.
- Mail that arrives or is renamed during a run counts toward threads at once, but may have to wait
  for the next run to be deleted.
- If a deletion is announced and then doesn't happen, a `cancel` line follows it in the audit log. After
  a crash that line may be missing, and the next run announces the message again.
- The audit log has to be a regular file. A damaged line in it is skipped, with a warning on each run.
- An audit log that's refused for being a message or `purger-links` gives exit 2. If its path can't be
  followed far enough to tell, as with `missing/../log`, the run stops with exit 1.
- A run reports the first of these that it has: a mistake in the policy, an audit log that's refused, a FOLDER
  with no maildir, a missing folder for the log, a message that can't be read, and a hold that matches nothing.
- A hold on a domain also matches `@client.example` with nothing before it.
- In a `hold person` line, `from` comes before `to`. A domain has only letters, digits, `._+-` and
  characters beyond ASCII, or is in square brackets. So `<ann@client.example>` is refused.
- A match is remembered as the message's ID, its earliest and latest dates, and the addresses that holds
  matched. So narrowing a line's dates can release it. A line that holds a remembered match doesn't stop the
  run, but that match makes no file `direct`.
- A file is `direct` only by its own header, and not by that of another copy with the same ID.
- Matter names are compared exactly. `matter (none)` is a repeat if there are holds above the first matter.
- Whatever stops a whole run stops one with `--only`, which remembers the links and matches of the whole archive.
- `--only` goes by a message's maildir. So `ann/cur` is refused, and if `Clients/new` is a maildir, it
  doesn't take in the new mail of `Clients`. A plain file named `cur` or `new` makes no maildir.
- FOLDER is compared exactly, as a `folder` line's is. So `./ann`, `ann//` and `Ann` don't name `ann`.
- `--only .` is refused if the archive has no maildir, though a run without `--only` isn't.
