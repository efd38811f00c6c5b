# Notes

## Open questions
None.

## What must always hold
1. My mail is only diverted by an order that names me, whoever else at my address has moved.
2. Only verified orders that are in force on the day count, at every step of a chain.
3. My mail follows me to the end of the chain, and there's never more than one way for it to go,
   however it's addressed.
4. My mail never comes back to an address that it has left, on any date and under any name.
5. Only a clerk verifies or rejects an order, never their own, and its terms never grow past what they
   verified.
6. No other resident can see or change my order, or learn where I've gone.
7. An order or a decision that was acknowledged is never lost, except that closing an account erases
   its undecided orders.
8. The names and addresses that a clerk reads in an order are the ones that divert the mail.
9. No resident can file their way past 10 undecided orders.
10. An order that a clerk has decided is never removed, and closing an account never changes where
    anyone's mail goes.
11. An upgrade changes only which spellings match.
12. On any day when an order takes a letter under a stated spelling, it goes exactly where a letter
    with that person's full name and the order's old address goes.
13. Only a spelling that a clerk has verified diverts mail.
14. Only a clerk who didn't file an order can undo its ending, and it never runs outside the days that
    were verified.
15. Restoring changes nothing in the order but its endings, and changes no other order.
16. Once an ending that lists an other name is accepted, that order takes no mail under that name after
    that day, until that name itself is restored.
17. Once a postmaster's password is replaced, neither it nor any token from before works.
18. A refused upgrade changes no order, and names every order that overlaps another.

## Other rules
- Days are calendar dates, and the server's clock plays no part. Every order has a last day.
- An order names at least one person, and has at most 50 names, full and other, no two of which match.
  It has up to 10 other streets. No two of its addresses match, and its last day isn't before its
  first. It can't be edited: withdraw or end it, and file another.
- An other name's `person` is matched like any name, so it needn't be typed as it is in `people`. It's
  shown as it was filed, and the label gets the one in `people`.
- A name or a street is one line of up to 200 characters, and a postcode of up to 20. Each needs a
  letter or a digit. A rejection's reason has up to 1,000 characters.
- Accents, hyphens, apostrophes and quotation marks count in a name or an address, but not which
  look-alike form was typed. Nor does a character's width. An invisible character that isn't refused
  doesn't count, unless it takes up room, and then it's a space. Letters from different alphabets differ,
  however alike they look. Spaces in a postcode don't count at all.
- The Japanese ー is a hyphen after a decimal digit of any script, which 一 and ② aren't. A space between
  them keeps it a letter, except in a postcode.
- A space beside punctuation doesn't count, so "Flat -1" is "Flat-1".
- If an upgrade makes two of an order's names one person, and they were ended on different days, the
  earlier day counts. That goes for other names too, and each stays with the person it was filed for.
- If an upgrade makes an other name match a name of someone else in the same order, the order overlaps
  itself for as long as that name runs. A verified one stops the upgrade, and a pending one gets 409
  `overlap` with no `orders`.
- A refused upgrade counts the same orders as one conflict, however many names and days it's for. It logs
  only one of the days, which needn't be the first, and no name or address.
- The Turkish ı and İ are both the letter i, since a name in capitals doesn't say which was meant.
- Filing never reports a conflict, since that would tell a stranger where someone has gone.
- Two orders overlap even if they lead to the same new address, so a renewal starts after the last
  day of the order that it renews.
- A conflict under one of an order's names holds up the whole order. The first such name is reported,
  full names first, and its overlap before its loop.
- A loop's `orders` are listed round the circle, starting from the new address of the refused order.
- Ending an order before its first day cancels it, though its status stays `verified`, and its `ended`
  list shows each name's new last day.
- When an order is ended, any name whose own day is the same or earlier keeps it, and who set it. If every
  name asked for has an earlier day of its own, or else the order does, the request gets 409 `ends_earlier`.
- Restoring takes back all of a name's endings, and not just the latest. The order keeps no record of
  them, or of who restored it.
- An other name that's restored while its full name is ended loses its own day, even if `ended` looks
  the same. It then comes back with its full name.
- Restoring is refused in this order: `not_allowed`, 404, `own_order`, `not_verified`, `not_named`, and
  then a conflict.
- An action on an order that's sent a body it can't take, or a query parameter, gets its 400 before the
  caller's role or the order is looked at. A bare `?` isn't a parameter.
- Any clerk but the filer may restore an order, including the one who verified or ended it, and even if
  the filer's account is closed.
- An account's 1,000 orders include those that were withdrawn or rejected. Accounts are never removed.
- A resident who's over the limit of 10, such as dismissed staff, keeps their orders and can still
  withdraw and end them. An order that makes no sense gets its 400 before the limit is looked at.
- Accounts' names that differ only in case are the same name. "." and ".." get `bad_name` too. The
  postmaster's name comes from a setting, and isn't held to the rule for joining.
- An empty `POSTMASTER_PASSWORD` counts as left out. A start with the same password keeps the postmaster's
  tokens, except the first time on data from a release that couldn't replace it.
- A new `POSTMASTER_NAME` adds a postmaster, and the earlier one stays. To shut that one out, start once
  with their name and a password that nobody keeps.
- A closed account's tokens get 401, and its login gets 403 `shut_out`. Dismissed staff are residents,
  so their accounts can be closed.
- A dismissed clerk's decisions stand. A postmaster can't read others' orders, decide or look up.
- A clerk checks the filer's papers outside the service, and should do so before deciding, since a
  decision may confirm a guessed move.
- One clerk is enough to decide. "Their own order" goes by account, and staff are trusted with second
  accounts.
- Anyone else that an order names goes through a clerk to see or end it.
- The postmaster appoints staff.
- Joining isn't vetted, since the limits and closing an account are enough against a flood.
- Dates may be in the past, in a new order and when one is ended. So a lookup of a past day answers
  from the orders as they stand now, and isn't a record of where mail went.
