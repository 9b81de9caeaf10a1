# Reviews

## 2027-01-07, at 33bc8eb
Tried on the built program: about 60 odd spellings of a link and 55 of a date, and 1,500 replies written by
Python's mail library. Odd values and repeats of `--only`. Holds that change between nights. 27 cases of a
change in the middle of a run, such as a folder renamed, swapped or removed, and an archive reached by a link.
Kills, three runs at once, one archive inside another, and a million messages. NFS wasn't tried.
Nothing was found wrong with `--only` itself.

Below, the command is `purger mail --policy policy --audit audit`. Unless it says otherwise, each message has
`Date: Mon, 02 Mar 2015 10:00:00 +0000`, and the policy begins:

    category g: 1 month
    folder .: g
    folder ann: g
    folder bob: g

### Bugs, worst first
**1. Narrowing a domain hold to one person deletes that person's thread, if the address is like o'brien@.**

    cur/1   Message-ID: <a@x>   From: o'brien@client.example
    cur/2   Message-ID: <b@x>   In-Reply-To: <a@x>
    cur/3   Message-ID: <c@x>   From: o'brien@client.example

Run with `hold person @client.example`, which keeps all three. Remove cur/1, as a user might. Change the line
to `hold person o'brien@client.example`, and run again.
- Right: `deleted 0; kept 2 on hold`, as it is for `obrien@client.example`. Both lines match cur/1. NOTES.md
  says that any line which covers a remembered match's addresses holds its thread, and see rules 7 and 10.
- Seen: `deleted 1; kept 1 on hold`, with exit 0 and no warning. cur/2 is gone. The same happens for
  `josé@client.example` and `ann=list@client.example`. Without cur/3, it exits 2 and says that nothing matches.

**2. A reply to a held message is deleted if its encoded References field was cut short.** With `hold <a@x>`:

    cur/1   Message-ID: <a@x>
    cur/2   Message-ID: <r@x>   References: =?utf-8?q?=3Ca=40x=3E_=3Cb=40

- Right: both stay. The field reads `<a@x> <b@`, with the held ID whole, and written plainly it keeps cur/2.
  NOTES.md says "A broken word is read as far as it can be", and see rules 1 and 3.
- Seen: `deleted 1; kept 1 on hold`, with exit 0 and no warning. cur/2 is gone. The same happens for
  `=?utf-8?b?PGFAeD4gPGJA`, and for `=?utf-8?q?=3Ca=40x=3E?`, which lacks only its last character.

**3. A long list of holds turns seconds into minutes.** A million messages in 20 maildirs, in threads of four,
of which 690,000 have expired. The policy holds 20,000 of them by 85-character Outlook IDs, as a list from a
lawyer's search might, and is 1.9 MB.
- Right: a dry run takes about as long as with one hold, which is 24 s. The holds add 2% to the IDs read.
- Seen: 294 s. On 100,000 messages with 87,000 expired, it's 27 s against 2.7 s. The answers are right.

**4. Unrelated messages with no Message-ID share a hold if their files have the same name.** This needs mail
that was exported under names such as `1`, since a server's names are unique. With
`hold person ann@client.example`, and no IDs or links in either message:

    ann/cur/1   From: ann@client.example
    bob/cur/1   From: shop@news.example

- Right: bob/cur/1 is deleted, and `--holds` lists one file. Neither names the other, and no hold names the
  file, so see rules 6 and 11.
- Seen: `--only bob` gives `deleted 0; kept 1 on hold`, and `--holds` lists `bob/cur/1 <1>: by thread`.

### For the owner to decide
Each of these was seen. They're documented or could be meant, but can hurt.

Mail in a held thread is deleted, with exit 0 and no warning:
- **`--policy` is given twice.** Only the last file counts, so the first one's holds are ignored. A second
  `--only` is refused. Should this be too?
- **`purger-links` is lost,** and a thread's middle message has gone. The run takes itself for the first.
- **One archive is inside another.** After runs on `mail/ann`, a run on `mail --only ann` ignores
  `mail/ann/purger-links`, and so loses the links of mail that others have removed.
- **A thread's middle goes while runs are being stopped,** say by a mistyped hold. Its links were never saved.
- **A person's message went before the hold was placed.** The rest of its thread isn't held.
- **A thread's middle is in an unknown form:** raw zlib, UTF-16 with no byte-order mark, or a file that begins
  with a blank line. It's counted as having a bad date, and the replies to it go.
- **A reply names the held `<a@x>` oddly:** `<a@X>`, `"a@x"`, `&lt;a@x&gt;`, `<b@x> <cut-sho a@x>` or
  `<b@x> :( <a@x> :)`. A message that only has the held one attached goes too.

Mail that came yesterday is deleted:
- Its Date is old, and its Received date can't be read, as with `2027-01-06T10:00:00Z` or
  `Wed, 6 Jan 2027 10:00:00+0100`.
- It has no Received field, as in a Sent folder, and its Date is a reset clock's `1 Jan 1970`.
- Its file is cut short in the year of its only date. `Wed, 6 Jan 20` is read as 2020.

Mail is kept too long:
- One symbolic link, or one compressed message while anything is held, stops every run. So does a held
  message with no links that a user has removed. Each is reported. A symbolic link in bob's mailbox
  stops `--only ann` too.
- A sender's Date in 2099 keeps a message that was received in 2015.
- The old form `In-Reply-To: Message from Ann <ann@x> of "…" <a@x>` joins all such replies to Ann in one thread.

Privacy: under the usual umask, `purger-links` and the audit log are created readable by everyone, even if the
mailboxes aren't. The first shows whose addresses are under a legal hold.

## 2027-01-07, second review, at f0e2d39
The code is as it was above, so those four bugs stand. This review looked elsewhere, on the built program:
37,000 spellings of a recent date, dates at the calendar's ends, 39,000 References fields with junk around a
held ID, 30 ways to write a held address, stray header lines, 1 MB hostile headers, odd file names, folders
300 deep, and odd command lines and redirections. Also disk errors at one system call after another, signals,
1,500 random series of folder moves and swaps in mid-run, and a million messages with mail arriving throughout.
No change in mid-run lost held mail, and nothing panicked. 20,000 maildirs or 500 matters take seconds.

The command, the default Date and the start of the policy are as above.

### Bugs, worst first
**5. A stray line after a good date hides it, so held mail and new mail are deleted.** Forwarding through an
mbox can leave a `>From` line in a header. With `hold person ann@client.example from 2015-03-01 to 2015-03-31`,
another message that matches it, and this as cur/1:

    Received: by mx; Thu, 2 Apr 2015 09:00:00 +0000
    From: ann@client.example
    Date: Tue, 31 Mar 2015 22:00:00 +0000
    >From ann@client.example Tue Mar 31 22:00:00 2015

- Right: it's held, as it is without the last line. Its Date is well formed and in the range, and the last
  line isn't indented, so it's no part of that field. See rule 10.
- Seen: `--holds` leaves it out, and a real run deletes it, with exit 0 and no warning.

With no holds, this message came the day before the run:

    Received: by mx.firm.example; Wed, 6 Jan 2027 10:00:00 +0000
    >From ann@x Wed Jan  6 10:00:00 2027
    Date: Mon, 02 Mar 2015 10:00:00 +0000

- Right: it's kept, as it is when the `>From` line comes first or after a Message-ID. See rule 2. README.md's
  limit is for a date that can't be read, and this one is in the standard form.
- Seen: it's deleted as `dated 2015-03-02`, with exit 0 and no warning.

Both also happen with `X-Größe: 1` as the stray line. A message whose only date is followed by the `>From`
line is never deleted, and is reported as having `no readable date`.

**6. A run doesn't finish while mail is being imported.** A million messages in 20 maildirs, none expired, and
one person hold. Another program delivers 300 small messages a second, each by way of `tmp` into `new`, as
when a mailbox is migrated or restored.
- Right: about the 19 s that it takes with no import, which adds under 1% to the mail in that time.
- Seen: no output until the import stopped. A real run took 338 s when that was after 330 s, and a dry run
  186 s when it was after 180 s. At 100 a second, a dry run finished by itself, in 77 s.
- `--holds` needs much less. With 20,000 files held, and 10 messages a second arriving from a held person, it
  printed nothing until they stopped, after 90 s. At 2 a second it took 19 s.

**7. After a disk error, the audit log says that a deleted message wasn't deleted.** With one expired message,
cur/1, and no audit log yet, fail the `fsync` that follows its removal:

    strace -o /dev/null -e inject=fsync:error=EIO:when=5 purger mail --policy policy --audit audit

- Right: the error is reported, and the `delete` line stands. NOTES.md has a `cancel` line only for a deletion
  that doesn't happen.
- Seen: cur/1 is gone, but the log ends with a `cancel` for it, and the summary is
  `deleted 0; failed to delete 1`, with exit 1. The next run doesn't correct the log.

**8. A message that's marked as read during a run is counted twice.** 20,000 expired messages are in one held
thread. 0.2 s into a run, rename the first 100 as a mail program would, as from `cur/00001:2,` to `cur/00001:2,S`.
- Right: `kept 20000 on hold`, since there were never more.
- Seen: `kept 20100 on hold`, dry or real. The dry run lists both names, though one has gone. No mail is lost.

### For the owner to decide
Each of these was seen. They're documented or could be meant, but can hurt.

A message escapes `hold person ann@client.example`, and is deleted with no warning, if her address is only:
- **in `Envelope-To`, `X-Original-To` or `Return-Path`.** For a blind copy, one of the first two may be the only trace.
- **spelled `ann+x@client.example`, `"ann"@client.example` or `ann(Ann)@client.example`.**
- **on an unindented line of `To` that looks like a field,** such as `"SMTP:ann@client.example"`.
- **in an encoded word that's cut short,** as in `To: =?utf-8?q?ann=40client.example=2C_bob=40`. Whoever fixes
  bug 2 should try this too.

Others:
- **An impossible year is believed.** Mail whose only date is in the year `0001` or `0127` is deleted at once.
- **A mailbox named `new` or `cur` has its own files taken for its parent's mail.** With a maildir
  `Clients/new`, the file `Clients/new/notes` is deleted under the category of `Clients`, if it begins with an old Date.
- **IDs with brackets inside are cut down,** which can join unrelated threads. `<a(1)@x>` and `<a(2)@x>` are
  both `<a@x>`, and `<123.<ann@x>@host>` is `<ann@x>`.
- **A policy from a pipe, as in `--policy <(cat a b)`, doesn't work.** It says that the policy changed and to
  run it again, which can't help.
- **A dry run passes when the audit log's folder is missing,** and the real run then stops with exit 1.
- **Many person holds are slow,** like the ID holds of bug 3. On a million messages, one takes 21 s, 500 with
  dates take 42 s, and 2,000 with dates take 114 s.
