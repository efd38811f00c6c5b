# Reviews

## 2027-01-06, at aaa1c92

One small bug, in which spellings match. None was found in chains, conflicts, ending, restoring, access
or storage. Orders below are verified and run from 2027-03-01 to 2027-08-31. Lookups are for 2027-04-01.

### Bug: some look-alike apostrophes and hyphens stop mail being forwarded

- **Input.** An order moves `ג׳ורג׳ לוי` (George Levy, with the Hebrew apostrophe U+05F3) from 1 Elm Road
  to 9 Quay Street. A sorter looks up that name at 1 Elm Road, with a plain `'` for each U+05F3.
- **Right answer.** 9 Quay Street. NOTES.md says that hyphens and apostrophes count, "but not which
  look-alike form was typed", and "O’Neil" with U+2019 is indeed forwarded.
- **What it did.** 200, with 1 Elm Road and `redirected` false. So did "Ann O'Neil", when her order had
  U+02BD or U+A78C for the apostrophe.
- **The same with a hyphen.** An order from `本町１ー２ー３` (U+30FC, which a Japanese keyboard gives for the
  hyphen key), or with its narrow form U+FF70, doesn't take mail at `本町1-2-3`. An order back to `本町1-2-3`
  for the same days is then verified, and the letter returns to the house that it left. With U+FF0D the
  mail is forwarded, and the order back gets 409 `loop`.

U+05F3 is the clear case, since it's punctuation. Unicode calls the others letters, so the note that
letters from different alphabets differ could be meant to cover them.

### For the owner to decide

Each of these was seen, and follows the ticket or NOTES.md. Order A moves Ann Lee and Cy Lee, and has the
other name "A. Lee" for Ann.

1. **A mistaken ending hides the deliberate ones, and restoring erases them too.** A clerk ends "A. Lee"
   on 2027-03-31, for a relative who stays. Ann then ends A on 2026-05-31, which is the ticket's typo.
   `ended` shows all three names on 2026-05-31 and by Ann, with no sign of the clerk's ending. After
   restoring with `{}`, the relative's mail goes to Ann. README.md's advice to read `ended` first doesn't
   help here. Likewise, if Cy had been ended on 2027-03-31 because he moved home, his mail is sent away
   again, and his day is gone from the order. Should a clerk see the earlier endings?
2. **An ending can get 200 and not protect the relative.** Ann ends A on 2027-03-31, and a clerk then ends
   "A. Lee" on that same day. Restoring just "Ann Lee" takes "A. Lee" back. Should a name that an ending
   listed keep its day, even if it wasn't cut short?
3. **A namesake further along gets the mail.** Ann Smith moves from Elm to Quay. Ann Lee, whose other name
   is "Ann Smith", moves from Quay to Hill. Ann Smith's mail from Elm goes to Hill, labelled "Ann Lee", and
   the clerk gets no warning. Two Ann Lees fare the same, which the owner has already accepted.
4. **A loop through an unstated spelling is verified,** as to "2 Oak Rd" and back from "2 Oak Road". The
   owner has already accepted that too.

### What was tried

All of it was on the built server.

- 65,000 random verifyings, endings and restorings, with other names and streets, and 174,000 lookups,
  against a separate model that tries every letter on every day. The server was killed and restarted 109
  times along the way. Every answer agreed.
- Another resident, a sorter and the postmaster on someone's order, the queue and lookups. Starting with a
  resident's name as the postmaster's. Closing an account, and then a crash.
- Misspelled, repeated, null and empty fields, odd cursors, the years 0000 and 9999, and about 60 pairs of
  spellings. Retry keys with another body, order or caller, and after a conflict was settled.
- 150 races of a restoring with a verifying that would close a loop, and 30 racing filings for 10 places.
- The largest orders, in text that's costly to match, and a queue of 1,550 that filled the memory.
- A chain of 1,000 moves for 50 people. With 500 one-day orders round it, verifying got 422 `over_cpu`
  after 5 s, and the order stayed pending. No real household has such orders, so it isn't counted.
- A data file with a flipped bit, or emptied: the server refuses to start. One that's cut short is taken
  for a crash, so the server starts without the later orders, and logs only that it dropped a torn line.
  That's the store's way of starting.

Upgrades from older keys were read, but not run.
