# Notes

## Open questions
- **Should a stranger be able to fill the store?** Anyone may join, 600 times an hour from one
  address, and an account's 1,000 orders can take 170 MB. Five accounts fill a server with 1 GB in
  about a minute, and bury the clerks' queue. No resident can then file or end an order, though
  lookups and clerks' decisions go on. Nothing is ever removed, so only more memory helps. Should
  joining be vetted, or the quota be smaller, or the postmaster be able to purge an account?
- **Two people with the same full name at one address** can't be told apart, since an envelope
  carries nothing else. For now they count as one person, unless they write their names
  differently, as with "Jr". That includes a namesake at an address that someone moves to, whose
  own order then carries both people's mail on. Should an order carry something more?
- **What does a clerk check?** The spec doesn't say. The service records the decision, and leaves it
  to the clerk to make sure that the filer may speak for the people named. But a clerk sees only the
  id of the filer's account, and an order carries no evidence. Should it?
- **Can staff be trusted with a second account?** "Their own order" goes by account. A clerk who
  joins again can file an order for anyone's mail and verify it, and the postmaster can make a second
  account a clerk. The order records who verified it. Should it take two clerks?
- **How far should spellings be guessed at?** Mail stays at the old address if the envelope has "Rd"
  for "Road", "JR Lee" for "J.R. Lee", or capitals without their accents, as is usual in Greek. Nor
  is a loop noticed if it goes to "2 Oak Rd" and back from "2 Oak Road". An order can list several
  spellings of a name, but has just one of an address. A register of addresses would close that gap.
- **Should the people named have a say?** Only the filer and the clerks can see or end an order, so
  anyone else that it names has to ask a clerk, and a filer can end it for them without asking.
- **May a clerk's decision give a move away?** Anyone can file an order in my name, and it can't be
  verified if it's in conflict with mine. So whether it's verified, or a rejection's reason, can
  confirm a guess at where I've gone. For now only the clerk's check of the filer prevents that.
- **Who appoints staff?** The spec doesn't say, so there's a fourth role, the postmaster, who does.
- **May dates be in the past?** For now they may, both in a new order and when one is ended, so that
  a conflict that is noticed late can be settled. A lookup of a past day therefore answers from the
  orders as they stand now, and isn't a record of where mail went.

## What must always hold
1. My mail is only diverted by an order that names me, whoever else at my address has moved.
2. Only verified orders that are in force on the day count, at every step of a chain.
3. My mail follows me to the end of the chain, and there's never more than one way for it to go.
4. My mail never goes in a circle, on any date.
5. Only a clerk verifies or rejects an order, never their own, and what they verified never grows.
6. No other resident can see or change my order, or learn where I've gone.
7. An order or a decision that was acknowledged is never lost.
8. The names and addresses that a clerk reads in an order are the ones that divert the mail.

## Other rules
- Days are calendar dates, and the server's clock plays no part. Every order has a last day.
- An order names 1 to 50 people, each once. Its addresses differ, and its last day isn't before its
  first. It can't be edited: withdraw or end it, and file another.
- A name or a street is one line of up to 200 characters, and a postcode of up to 20. Each needs a
  letter or a digit. A rejection's reason has up to 1,000 characters.
- Accents, hyphens and apostrophes count in a name or an address, but not which look-alike form was
  typed. Nor does a character's width. An invisible character doesn't count, unless it takes up
  room, and then it's a space. Letters from different alphabets differ, however alike they look.
  Spaces in a postcode don't count at all.
- Since few spaces count in a street, "Oak Wood Drive" is "Oakwood Drive" if the postcode is the
  same, and "Flat -1" is "Flat-1".
- If an upgrade makes two of an order's names one person, and they were ended on different days, the
  earlier day counts.
- The Turkish ı and İ are both the letter i, since a name in capitals doesn't say which was meant.
- Filing never reports a conflict, since that would tell a stranger where someone has gone.
- Two orders overlap even if they lead to the same new address, so a renewal starts after the last
  day of the order that it renews.
- A conflict for one of an order's people holds up the whole order.
- Ending an order can't be undone. A last day before its first cancels it, though its status stays
  `verified`, and its `ended` list shows each person's new last day.
- When an order is ended, anyone whose forwarding already stops earlier keeps their day. If that's
  everyone asked for, the request gets 409 `ends_earlier`.
- An account's 1,000 orders include those that were withdrawn or rejected. Neither orders nor
  accounts are ever removed.
- A dismissed clerk's decisions stand. A postmaster can't read others' orders, decide or look up.
