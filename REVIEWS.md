# Reviews

## 2027-01-06, at aaa1c92

One small bug, in which spellings match. None was found in chains, conflicts, ending, restoring, access
or storage. Orders below are verified and run from 2027-03-01 to 2027-08-31. Lookups are for 2027-04-01.

### Bug: some look-alike apostrophes and hyphens stop mail being forwarded

- **Input.** An order moves `ג׳ורג׳ לוי` (George Levy, with the Hebrew apostrophe U+05F3) from 1 Elm Road
  to 9 Quay Street. A sorter looks up that name at 1 Elm Road, with a plain `'` for each U+05F3.
- **Right answer.** 9 Quay Street. NOTES.md says that hyphens and apostrophes count, "but not which
  look-alike form was typed", and "O’Neil" with U+2019 is indeed forwarded.
- **What it did.** 200, with 1 Elm Road and `redirected` false. So did "Ann O'Neil", when her order had
  U+02BD or U+A78C for the apostrophe.
- **The same with a hyphen.** An order from `本町１ー２ー３` (U+30FC, which a Japanese keyboard gives for the
  hyphen key), or with its narrow form U+FF70, doesn't take mail at `本町1-2-3`. An order back to `本町1-2-3`
  for the same days is then verified, and the letter returns to the house that it left. With U+FF0D the
  mail is forwarded, and the order back gets 409 `loop`.

U+05F3 is the clear case, since it's punctuation. Unicode calls the others letters, so the note that
letters from different alphabets differ could be meant to cover them.

### For the owner to decide

Each of these was seen, and follows the ticket or NOTES.md. Order A moves Ann Lee and Cy Lee, and has the
other name "A. Lee" for Ann.

1. **A mistaken ending hides the deliberate ones, and restoring erases them too.** A clerk ends "A. Lee"
   on 2027-03-31, for a relative who stays. Ann then ends A on 2026-05-31, which is the ticket's typo.
   `ended` shows all three names on 2026-05-31 and by Ann, with no sign of the clerk's ending. After
   restoring with `{}`, the relative's mail goes to Ann. README.md's advice to read `ended` first doesn't
   help here. Likewise, if Cy had been ended on 2027-03-31 because he moved home, his mail is sent away
   again, and his day is gone from the order. Should a clerk see the earlier endings?
2. **An ending can get 200 and not protect the relative.** Ann ends A on 2027-03-31, and a clerk then ends
   "A. Lee" on that same day. Restoring just "Ann Lee" takes "A. Lee" back. Should a name that an ending
   listed keep its day, even if it wasn't cut short?
3. **A namesake further along gets the mail.** Ann Smith moves from Elm to Quay. Ann Lee, whose other name
   is "Ann Smith", moves from Quay to Hill. Ann Smith's mail from Elm goes to Hill, labelled "Ann Lee", and
   the clerk gets no warning. Two Ann Lees fare the same, which the owner has already accepted.
4. **A loop through an unstated spelling is verified,** as to "2 Oak Rd" and back from "2 Oak Road". The
   owner has already accepted that too.

### What was tried

All of it was on the built server.

- 65,000 random verifyings, endings and restorings, with other names and streets, and 174,000 lookups,
  against a separate model that tries every letter on every day. The server was killed and restarted 109
  times along the way. Every answer agreed.
- Another resident, a sorter and the postmaster on someone's order, the queue and lookups. Starting with a
  resident's name as the postmaster's. Closing an account, and then a crash.
- Misspelled, repeated, null and empty fields, odd cursors, the years 0000 and 9999, and about 60 pairs of
  spellings. Retry keys with another body, order or caller, and after a conflict was settled.
- 150 races of a restoring with a verifying that would close a loop, and 30 racing filings for 10 places.
- The largest orders, in text that's costly to match, and a queue of 1,550 that filled the memory.
- A chain of 1,000 moves for 50 people. With 500 one-day orders round it, verifying got 422 `over_cpu`
  after 5 s, and the order stayed pending. No real household has such orders, so it isn't counted.
- A data file with a flipped bit, or emptied: the server refuses to start. One that's cut short is taken
  for a crash, so the server starts without the later orders, and logs only that it dropped a torn line.
  That's the store's way of starting.

Upgrades from older keys were read, but not run.

## 2027-01-06, at 9c4a20a

This one looked where the last didn't: upgrades, accounts, and a full disk or memory. It found one small
bug, and no lost data or wrong chain. Orders below run from 2027-03-01 to 2027-08-31, in one postcode.

### Bug: a refused upgrade names only its first 11 conflicts

- **Input.** On the first release (d27e0b1), for each of "Ann 0" to "Ann 11", verify an order from
  1 Elm Road to "P.O. Box 5", and one back from "PO Box 5". Start today's release on that data.
- **Right answer.** It stops, and logs the orders of all 12 loops. README.md says that it "logs their ids",
  so that a clerk can "end one order of each conflict".
- **What it did.** It stopped, but its one line named 11 loops, and broke off in the middle of an id with
  `...`. It gave no count. Once those 11 were ended, the upgrade failed again. With 30 loops it failed three
  times, naming 11, 11 and 8, and with 200 it also named just 11. Each round means stopping the service and
  going back to the last release. No order was changed or lost.

Only data with older keys is affected, so the mend of the last review's bug would bring it into play.

### For the owner to decide

Each of these was seen.

1. **A refused upgrade names one conflict for each order.** Ann and Cy each have an order from "PO Box 5",
   and then share one from "P.O. Box 5". Only Ann's conflict is logged. Ending her own order, as README.md
   allows, makes the next try fail on Cy's. Should both be logged?
2. **A leaked postmaster's password works for good.** No route changes a password. After a restart with a
   new `POSTMASTER_PASSWORD`, the old one logs in and the new one doesn't, with no warning. A new
   `POSTMASTER_NAME` makes a second postmaster, who gets 403 on dismissing the first and 409 on closing that
   account. A postmaster can appoint clerks, who read every order. Should there be a way to shut one out?
3. **`people` is ignored where it isn't expected.** Verifying an order for X and Y with the body
   `{"people": ["X"]}` gets 200, and verifies it for both. Withdrawing does the same, and
   `/end?people=X` ends everyone. Since ending and restoring take that body, should these get 400?
4. **Greek in capitals isn't forwarded.** An order for "Γιώργος Παπάς" doesn't take "ΓΙΩΡΓΟΣ ΠΑΠΑΣ", though
   Greek drops its accents in capitals. That follows "accents count". Nor does `Robert “Bob” Lee` match
   `Robert "Bob" Lee`, or the Hebrew U+05F4 match `"`. Should they, as apostrophes do?
5. **An invisible mark of direction gets a puzzling 400.** Pasted Hebrew or Arabic often has U+200F or
   U+200E. Filing or looking up such a name is told that it "must be a line of up to 200 characters, with a
   letter or digit", which it seems to be. The code means to refuse it, but NOTES.md says only that an
   invisible character doesn't count.
6. **On full memory, a clerk's ending can get 507,** while verifying still gets 200. So during a flood a
   clerk can divert mail and be unable to stop it. README.md says that it's residents who get 507.
7. **One resident can take half of the memory, with nothing in the queue.** Sending the same ending of a
   verified order with 50 names 100,000 times, each with a new `Idempotency-Key`, took 90 s and left 245 of
   512 MB in use. Others were still served, and closing the account worked. README.md's flood figures leave
   this out.
8. **A token may not last its 30 days.** An account keeps 20, and further logins end the least recently used.

### What was tried

All of it was on built servers, including three earlier releases (d27e0b1, 7afc884 and 25ed2aa).

- Upgrading the first release's data, with endings and the account "josé". Going back after a refused
  upgrade works, and after a finished one it's refused, as it is once an order has other names.
- Upgrading 40,000 orders, which took 6 s. Killing it at 12 points, or running out of memory, did no harm.
  It needed more than 128 MB, though the old release had served them in 60 MB.
- Restoring orders that earlier releases ended, including one that was ended to let an upgrade through.
- The postmaster giving up their own role, retry keys on joining and logging in, and wrong passwords.
- 40 races of closing an account with its filings, a verifying and an appointment.
- Paging through a queue of 250 large orders while verifying them, and 1,000 endings of 50 long names.
- A data file that can't grow, and a data folder that's linked, copied or replaced while in use, or opened
  by a second server. Writes that couldn't be kept were refused.
