# Notes

## What must always hold
1. My mail is only diverted by an order that names me, whoever else at my address has moved, and only
   under the names and addresses that a clerk read in it and verified.
2. Only verified orders that are in force on the day count, at every step of a chain.
3. My mail follows me to the end of the chain, and there's never more than one way for it to go. If an
   order takes it under a stated spelling, it goes exactly where a letter with my full name and that
   order's old address goes.
4. My mail never comes back to an address that it has left, on any date and under any name.
5. Only a clerk who didn't file an order verifies, rejects or restores it, and its terms and days never
   grow past what was verified. Restoring changes only that order's endings.
6. No other resident can see or change my order, or learn where I've gone.
7. An order or a decision that was acknowledged is never lost, except that closing an account erases
   its undecided orders. That never changes where anyone's mail goes.
8. No resident can file their way past 10 undecided orders.
9. Once an ending that lists an other name is accepted, that order takes no mail under that name after
   that day, until that name itself is restored.
10. An upgrade changes only which spellings match. One that's refused changes no order, and names every
    order that overlaps another.
11. Once a postmaster's password is replaced, neither it nor any token from before works.

## Other rules

### Filing
- Days are calendar dates, and the server's clock plays no part. They may be in the past, in a new order
  and in an ending, so a lookup of a past day answers from the orders as they stand now.
- Every order has a last day, and can't be edited. Withdraw or end it, and file another.
- A name or a street is one line of up to 200 characters, and a postcode of up to 20. Each needs a
  letter or a digit. A rejection's reason has up to 1,000 characters.
- An other name's `person` is matched like any name, so it needn't be typed as it is in `people`. It's
  shown as it was filed.
- Filing never reports a conflict, since that would tell a stranger where someone has gone.
- An order that makes no sense gets its 400 before the limit of 10 is looked at. A resident who's over
  that limit, such as dismissed staff, keeps their orders and can still withdraw and end them.
- An account's 1,000 orders include those that were withdrawn or rejected.

### Spellings
- Hyphens, apostrophes and quotation marks count, and so does a letter's alphabet, however alike two
  letters look. A character's width doesn't count, nor which look-alike form of an accent was typed.
- An invisible character that isn't refused doesn't count, unless it takes up room, and then it's a space.
- A space doesn't count in a postcode or beside punctuation, so "Flat -1" is "Flat-1".
- The Japanese ー is a hyphen after a decimal digit of any script, which 一 and ② aren't. A space between
  them keeps it a letter, except in a postcode.
- The Turkish ı and İ are both the letter i, since a name in capitals doesn't say which was meant.

### Deciding
- A clerk checks the filer's papers outside the service, and should do so before deciding, since a
  decision may confirm a guessed move.
- A clerk's own order is one that their account filed. Staff are trusted with second accounts.
- A dismissed clerk's decisions stand.
- Two orders overlap even if they lead to the same new address, so a renewal starts after the last
  day of the order that it renews.
- A conflict under one of an order's names holds up the whole order. The first such name is reported,
  full names first, and its overlap before its loop.
- A loop's `orders` are listed round it, starting from the new address of the refused order.
- An action on an order that's sent a body it can't take, or a query parameter, gets its 400 before the
  caller's role or the order is looked at. A bare `?` isn't a parameter.

### Ending and restoring
- Ending an order before its first day cancels it, though its status stays `verified`, and its `ended`
  list shows each name's new last day.
- When an order is ended, any name whose own day is the same or earlier keeps it, and who set it. If every
  name asked for has an earlier day of its own, or else the order does, the request gets 409 `ends_earlier`.
- Restoring takes back all of a name's endings, and not just the latest. The order keeps no record of
  them, or of who restored it.
- An other name that's restored while its full name is ended loses its own day, even if `ended` looks
  the same. It then comes back with its full name.
- The clerk who verified or ended an order may restore it, and it can be restored after its filer's
  account is closed.
- Restoring is refused in this order: `not_allowed`, 404, `own_order`, `not_verified`, `not_named`, and
  then a conflict.

### Accounts
- Accounts' names that differ only in case are the same name. "." and ".." get `bad_name`. The
  postmaster's name isn't held to the rule for joining.
- Accounts are never removed. A closed one's tokens get 401, and its login gets 403 `shut_out`. Dismissed
  staff are residents, so their accounts can be closed.
- An empty `POSTMASTER_PASSWORD` counts as left out. A start with the same password keeps the postmaster's
  tokens, except the first time on data from a release that couldn't replace it.
- A new `POSTMASTER_NAME` adds a postmaster, and the earlier one stays. To shut that one out, start once
  with their name and a password that nobody keeps.

### Upgrades
- If an upgrade makes two of an order's names one person, and they were ended on different days, the
  earlier day counts. That goes for other names too, and each stays with the person it was filed for.
- If an upgrade makes an other name match a name of someone else in the same order, the order overlaps
  itself for as long as that name runs. A verified one stops the upgrade, and a pending one gets 409
  `overlap` with no `orders`.
- A refused upgrade counts the same orders as one conflict, however many names and days it's for. The day
  that it logs needn't be the first, and it logs no name or address.
