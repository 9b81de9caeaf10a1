# Notes

## Open questions
The spec leaves these open. Each is decided in the way that keeps mail, since a deletion is final.

- **When does a message's age begin?** At the latest date in its Date and Received fields. So a
  sender whose clock is behind can't shorten the period, but one whose clock is ahead lengthens it.
- **What about mail with no readable date, or in a folder with no category?** It is kept, and reported.
- **What if a hold names a message that the archive knows nothing of?** It may be mistyped, so nothing
  at all is deleted until the hold is corrected, or the message or a reply to it arrives.
- **Does a message that was deleted before a hold still link its thread?** Yes.

## Rules that must always hold
1. No message in a thread that contains a held message is ever deleted, whenever that message arrived.
2. A message is deleted only when its age exceeds its category's retention period.
3. Two messages share a thread whenever one names the other in In-Reply-To or References, directly or
   through a chain of such links.
4. The audit line for every deleted message is written before its file is removed.
5. A dry run changes nothing, and lists just what a real run would delete.
6. Mail that has expired and isn't protected by a hold does get deleted.
