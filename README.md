# Mail redirection

This HTTP service makes people's mail follow them when they move. A resident files an order that says who
is moving, from which address to which, and between which days. A postal clerk verifies or rejects it. A
sorter then asks where a letter goes on a given day, and only the verified orders in force that day count.

- **Someone who moves again makes a chain.** If Ann moves from Elm Road to Quay Street, and then to Hill
  Lane, a letter for her at Elm Road goes to Hill Lane.
- **Mail never goes in a loop.** An order from Hill Lane back to Elm Road can't be verified while it would
  bring her mail back there on any day. She ends the first order, and then it can.
- **A relative who stays keeps their mail.** An order takes only the names that it states, so Al Lee still
  gets his letters at Elm Road after Ann Lee has left.

## Running it

    stet build
    POSTMASTER_NAME=pat POSTMASTER_PASSWORD='a long password' tmp/main

It listens on `HOST` (127.0.0.1) and `PORT` (8080), and keeps its data in the folder `DATA` (data).
The first start makes the postmaster's account. Everyone else joins as a resident, and the
postmaster appoints clerks and sorters.

### From filing to a lookup

Run these in another shell, against a server with no data yet. They need curl 7.82 or later, and Python.
Each line that begins with `#>` is what the command above it prints.

First define three helpers. `enter` joins or logs in, `call` sends a request with someone's token, and
`show` prints some of a reply's fields.

```sh
enter() { curl -s "127.0.0.1:8080/$1" --json "{\"name\": \"$2\", \"password\": \"a long password\"}"; }
call() { curl -s -X "$2" "127.0.0.1:8080$3" -H "Authorization: Bearer $1" ${4:+--json} ${4:+"$4"}; }
show() { python3 -c 'import json, sys; r = json.load(sys.stdin); print(*map(r.get, sys.argv[1:]))' "$@"; }
```

Ann, Cleo and Sam join. Pat, the postmaster, makes Cleo a clerk and Sam a sorter.

```sh
pat=$(enter login pat | show token)
ann=$(enter join ann | show token)
call $pat PUT /accounts/$(enter join cleo | show id)/role '{"role": "clerk"}' | show name role
#> cleo clerk
call $pat PUT /accounts/$(enter join sam | show id)/role '{"role": "sorter"}' | show name role
#> sam sorter
cleo=$(enter login cleo | show token)
sam=$(enter login sam | show token)
```

Ann files an order, which also states other spellings of her name and her old street. Cleo verifies it.

```sh
order=$(call $ann POST /orders '{
  "people": ["Ann Lee"], "other_names": [{"name": "A. Lee", "person": "Ann Lee"}],
  "from": {"street": "1 Elm Road", "postcode": "AB1 2CD"}, "other_streets": ["1 Elm Rd"],
  "to": {"street": "9 Quay Street", "postcode": "EF3 4GH"},
  "first_day": "2027-03-01", "last_day": "2027-08-31"}' | show id)
call $ann GET /orders/$order | show status
#> pending
call $cleo POST /orders/$order/verify | show status
#> verified
```

Sam looks up two letters for Elm Road. Ann's goes on under her full name, and Al's stays.

```sh
at_elm='street=1+Elm+Rd&postcode=AB12CD&day=2027-04-01'
call $sam GET "/destination?name=A+LEE&$at_elm" | show redirected name deliver_to
#> True Ann Lee {'street': '9 Quay Street', 'postcode': 'EF3 4GH'}
call $sam GET "/destination?name=Al+Lee&$at_elm" | show redirected name deliver_to
#> False Al Lee {'street': '1 Elm Rd', 'postcode': 'AB12CD'}
```

Ann can end her order early, and a clerk can undo that.

```sh
call $ann POST /orders/$order/end '{"last_day": "2027-03-31"}' | show status
#> verified
call $sam GET "/destination?name=Ann+Lee&$at_elm" | show redirected
#> False
call $cleo POST /orders/$order/restore '{}' | show ended
#> []
call $sam GET "/destination?name=Ann+Lee&$at_elm" | show redirected
#> True
```

## Routes

| Route | Who | What |
|-|-|-|
| `POST /join`, `POST /login` | anyone | Takes `name` and `password`, and gives a bearer `token` that lasts 30 days |
| `POST /logout` | any account | Ends that token |
| `POST /orders` | any account | Files an order, which is `pending` |
| `GET /orders` | any account | Lists the caller's own orders |
| `GET /orders/:id` | its filer, a clerk | Shows one |
| `POST /orders/:id/withdraw` | its filer | Withdraws a pending order |
| `POST /orders/:id/end` | its filer, a clerk | Ends a verified order after `last_day`, for everyone or just for the names in `people` |
| `POST /orders/:id/restore` | a clerk who didn't file it | Undoes a verified order's ending, for every name or just those in `people` |
| `GET /queue` | a clerk | Lists the pending orders, oldest first |
| `POST /orders/:id/verify` | a clerk who didn't file it | Verifies a pending order |
| `POST /orders/:id/reject` | a clerk who didn't file it | Rejects one, with a `reason` |
| `GET /destination` | a sorter, a clerk | Says where mail for `name`, `street` and `postcode` goes on `day`, the `name` for its label, and by which `orders` |
| `GET /accounts` | the postmaster | Lists the accounts |
| `PUT /accounts/:id/role` | the postmaster | Sets `role` to `resident`, `sorter` or `clerk` |
| `POST /accounts/:id/close` | the postmaster | Closes a resident's account for good |
| `GET /healthz` | anyone | Says that the server is up |

A list takes `limit` (up to 200) and `cursor`, which is the last page's `next`. An error has a code in
`error`, and a `message`. A write to an order may be retried with the same `Idempotency-Key` header.

Verifying and withdrawing are for the whole order, and get 400 for any body but none or `{}`. Those two,
rejecting, ending and restoring get 400 for any query parameter.

## Everyday use

### Filing

An order names at least one person, and includes both its first day and its last. If the last is before
the first, filing gets 400 `dates_reversed`. Anyone that it names, other than its filer, goes through a
clerk to see or end it. One clerk's decision is enough.

*Undecided* orders are those that are pending or withdrawn. A resident who has 10 or more gets 409
`too_many_undecided` on filing. A clerk's decision frees a place, and withdrawing doesn't. Staff are
exempt, but no account may have more than 1,000 orders in all.

### People and addresses

A person is their full name, and an address is a `street` line and a
`postcode`. Case doesn't matter. Spaces, commas and full stops are all alike, and matter only where
they part two words of a name, or set off a number in a street. So "P.O. Box 5" is "PO Box 5", but
"A.L. Lee" isn't "Al Lee", and "1.2" isn't "12". Nothing else is guessed, so "A. Lee" isn't "Ann Lee",
and "Rd" isn't "Road".

Look-alike punctuation is the plain mark. So ’, ʽ, ꞌ and the Hebrew ׳ are `'`, while “, ” and the Hebrew ״
are `"`. The Japanese ー and ｰ are a hyphen straight after a digit, and otherwise stay letters.

Matching has these limits:

- Namesakes at one address are one person, unless they write their names differently, as with "Jr". If
  someone moves in with a namesake, that one's order carries both people's mail on.
- Accents count, even where Greek drops them in capitals, so "ΓΙΩΡΓΟΣ" isn't "Γιώργος".
- A mark of direction, such as the invisible U+200E or U+200F in pasted Hebrew or Arabic, gets 400.
- Gaps between a street's letters don't count. So in one postcode "Oak Wood Drive" is "Oakwood Drive", and
  "Flat II, I Block" is "Flat I, II Block".

### Other names and streets

An order may state more spellings, which the clerk verifies with it:

- `other_names`, each a `name` and the `person` it's for, who is one of the full names in `people`.
  Full and other names together number at most 50.
- `other_streets`, which are up to 10 more ways to write the old street, in the same postcode.

Filing gets 400 `not_named` if a `person` isn't in `people`, `named_twice` if any two names match, and
`same_address` if any two of the old address's spellings and the new address match.

The order takes a letter that has any of its names, at any spelling of its old address, and sends it
on under that person's full name. A stated spelling counts for its own order alone. A lookup's `name` is
the full name as the last order used writes it, or the name as asked if no order applies.

**Clerks: reject an order if one of its names also fits someone who stays.** "A. Lee" would take Al
Lee's mail along with Ann's, and the service can't know that he lives there.

### Conflicts

Verifying or restoring gets 409, and the order stays as it was, if on any day:

- it and another verified order would take the same name from the same address (`overlap`), or
- a letter would come back, under any name, to an address that it has left (`loop`). It has left every
  spelling of the old address of each order that took it.

The reply has one such `day`, the verified `orders` that are in the way, and in `person` the order's
full or other name under which it happens. A loop through a spelling that no order states goes
unnoticed, as when mail goes to "2 Oak Rd" and the order back has only "2 Oak Road".

### Ending an order

A full name in `people` ends that person under all of their names. An other name ends only
itself, so a relative who stayed can get "A. Lee" back. It gets that day as its own, even if its full
name stops by then. A street can't be ended by itself. An order's `ended` lists each name whose last day
is now before the order's, full names first. For an other name it shows the earlier of its own ending and
its full name's, and its own on a tie.

To move back home, end the earlier order on the day before the move, for whoever is going back, and file
a new one.

### Restoring an order

Restoring lets the full or other names in `people` run to the order's own `last_day` again, and the
body `{}` means every name. The order can then be ended again.

- A full name comes back with the other names that ended only because it did.
- An other name that an ending listed keeps its own day, unless it's being restored too.
- A restored other name still stops when its full name does.
- A name that hasn't been ended is left as it is.

It gets 403 `not_allowed` for anyone but a clerk, 403 `own_order` for the clerk's own, 409 `not_verified`
for an order that isn't verified, and 400 `not_named` for a name that the order doesn't have. If an order
that was verified since the ending is in conflict, no name is restored. End that order first, or list
just the names that can come back.

**Clerks: ask who has stayed or moved back before restoring.** `ended` shows only each name's earliest
last day, so a mistaken ending can hide one that was meant. `{}` takes back both, even for an "A. Lee" that
was cut short for a relative who stayed. To avoid that, list just the full names of those still away.

### Accounts

An account's name has 1 to 64 characters, each an ASCII letter, a digit or one of `. _ - @`. Joining
with any other gets 400 `bad_name`, though accounts that were saved with one still log in. "c1eo" still
resembles "cleo", so appoint by the id that the person gives you, and never by a name in the list.
They get their `id` on joining and on logging in. An account keeps 20 tokens, and a further login ends
the one that was least recently used.

The postmaster manages accounts, and can't read others' orders, decide on them or look up a letter.

Closing an account is final, and repeating it changes nothing. The account shows `closed` as true,
its tokens stop working, it can't log in, its name stays taken, and giving it a role gets 409 `closed`.
Its undecided orders are erased. The others stay as they are, and clerks can still read them and end
the verified ones. Closing a member of staff gets 409 `is_staff`.

## Looking after the service

### Replacing the postmaster's password

Start with their name in `POSTMASTER_NAME` and the new password in
`POSTMASTER_PASSWORD`. That replaces the old one and ends their tokens. If it's too weak (under 8
characters, or a common one), or can't be saved, the server stops and the old one stays. No other account
changes, so after a leak, check the staff in `GET /accounts`. With either setting left out, no password
changes.

### Upgrading

Take a backup first. If a release changes which spellings count as the same, its first
start applies that to the saved orders, and you then need the backup to go back. If that would put
verified orders in conflict, it changes no order and no password, and stops. It logs how many conflicts
there are, and a line for each with its orders' ids and one of its days. That's every pair that overlaps and
every loop, except that a loop through an overlapping order may show only on the next try. Start the last
release again, and have a clerk end one order of each conflict. That first start also needs free disk, and
memory for a second copy of the orders. A release from before other names and streets won't start once
an order has any.

### Damaged data

The server refuses to start on a data file that's damaged or emptied. But it takes one that's cut short for
the result of a crash, so it starts without the later orders, and logs only that it dropped a torn line.

### Floods

One network address may join 60 times at once, and then once a minute. So it can still add 60 accounts
and 600 undecided orders an hour. At their largest those take about 150 MB of memory, or 290 MB with
the replies that are kept for a day for retries. Its first hour can have twice that, as can the hour
after a restart. Once three quarters of the server's memory is in use, residents get 507, so one
address can fill a server with 512 MB within an hour. Joining isn't vetted.

On full memory even a clerk's ending can get 507, until the flood is cleared. One account's retry keys can
take about 250 MB by themselves, with nothing in the queue.

To clear a flood:

1. Have a clerk go through `GET /queue`, and give the postmaster each false order's `filed_by`. Don't
   reject those orders, since a rejected one stays for good and frees a place for another.
2. Withdrawn orders aren't in the queue, so also look in `GET /accounts` for a run of new accounts,
   and in the log for those that filed them. Be sure of each one, since closing can't be undone.
3. Have the postmaster call `POST /accounts/:id/close` for each. That works on a full store, and gives
   the room back at once.

## What's proved and what's only tested

A proof covers every input, and a test only those that it tries. In short, it's proved that a lookup
follows the one right chain, that no letter has two ways to go or comes back to an address that it has left,
and that only the right people see, decide, end or restore an order. It's only tested which spellings count
as the same, that requests and replies are read and written correctly, that accounts work as described,
that saved changes survive a crash, and that the searches are fast enough.

The proofs trust the store and sign-in. Two gaps apply to all of the rules below:

- Names and addresses are compared by their *key*, which is the spelling with case, spacing and the like
  taken out. The proofs don't say that the right spellings share a key. To them, "2 Oak Rd" and
  "2 Oak Road" are different addresses.
- A request that a rule allows can still be refused by a limit, such as full memory or disk, an
  account's 1,000 orders, or the 5 seconds allowed for verifying or restoring.

### Proved for every route

These hold for a route that's added later, too.

- On no date does a letter have two ways to go. Nor does it come back, under any name, to the old
  address or an other street of an order that took it.
- A letter that an order takes under an other name or street goes the same way as one with that
  person's full name and the order's old address.
- A new order is pending and belongs to its filer. It has at least one person, at most 50 names and at
  most 10 other streets. Its names all differ, and so do its addresses. Each other name is for one of
  its people, each other street is in the old postcode, and its last day isn't before its first. Its
  keys are those of the names and addresses that are stored beside them.
- An order leaves pending at most once, when its filer withdraws it or another account that's a
  clerk decides. Its terms never change, except that its filer or a clerk may make a verified order
  end sooner, and only a clerk who didn't file it may take an ending back. Nobody records a decision
  or an ending in another's name.
- No resident's filing leaves them with more than 10 undecided orders.
- An order that a clerk has decided is never removed. An undecided one is removed only by the
  postmaster, and only if its filer's account is closed.
- An upgrade adds and removes no order, and keeps each one's filer, written names, addresses, days,
  status and decision, and whose each other name is. It keeps the last day that was set for each name,
  or the earliest where names merge, and who set it. No account's request can change a key.

These proofs are about changes, so they take it that the saved data came from this service. The two
rules about letters hold after an upgrade too. The rest are also checked on every change.

### Proved for the functions that today's routes call

- A lookup answers sorters and clerks, and nobody else, with the chain for the name,
  address and day that were read from the request. The chain uses only orders that are verified, in
  force that day for the letter's name, and state both that name and its address. It stops only where
  no such order leads on, and there's just one such chain. The reply's `name` is as the last order
  writes it, or as it was asked for if there's none.
- An order that meets the rules above passes the checks on filing, with the names, addresses and
  days that were sent. Filing stores it and changes no other order, unless the filer is a resident
  with 10 or more undecided orders, when it's refused. A reply shows its names, addresses and days
  as they're stored.
- A clerk can reject any pending order but their own, and verify it exactly when it has no conflict.
  A conflict that's reported is real. A filer can withdraw any of their pending orders.
- Ending an order takes just the days after `last_day`, from just the names asked for and the other
  names of the people asked for. A name that it lists then stops by itself, whatever becomes of its full
  name. A name's own day changes only if it's asked for and the new day is earlier. Ending is refused only
  to someone who may not end it, or if the order isn't verified, doesn't have one of those names, ends
  earlier itself, or has given each of them an earlier day of its own.
- Restoring takes back the endings that the order holds for the names asked for, and no others. No name
  loses a day, or runs outside the days that were verified. It's refused only to someone who may not
  restore it, or if the order isn't verified, doesn't have one of those names, or would have a real
  conflict.
- Verifying, rejecting, withdrawing, ending and restoring change no other order, and nothing else in
  that one.
- Erasing a closed account's orders takes all of its undecided ones, and changes no other order. Every
  letter has the same chain afterwards, on every day.
- An upgrade that finishes leaves every order with today's keys.
- The search that lists a refused upgrade's conflicts leaves out no two orders that would take the same
  letter on some day.
- An order is shown to its filer and the clerks alone. Someone's own list has only their orders, and
  the queue has only pending ones and is only for clerks.
- When someone reads or acts on a saved order, or asks for the queue or a lookup, the answer or refusal
  doesn't depend on anyone else's orders, unless it's to a clerk or to a sorter's lookup. How long a reply
  takes isn't covered.

### Only tested

- **Spellings.** The spellings that are described above count as the same person or address, and others
  don't. Keys and roles are spelled as they were when they were saved.
- **Requests and replies.** Requests are parsed and replies are written correctly, and the largest order
  fits in a request. An action on an order is refused if it's sent a field or a query parameter that it
  doesn't use. A refused filing or restoring gets the right code.
- **Routes.** Each route calls the right function on the stored data, and saves its change. Filing,
  verifying, rejecting and withdrawing pass on the request's values, which is proved for a lookup, an ending
  and restoring. The functions for those three and for verifying are compared with a plain model too.
- **Endings.** An order's `ended` lists the right names and days. The right other names come back when their
  full name is restored.
- **Lists.** A list leaves out no order, and is oldest first.
- **Privacy.** The answers to filing and to someone's own list don't depend on anyone else's orders. No whole
  reply, including a list, its cursor and a new order, tells another resident that someone has an order,
  whether it's pending, verified, rejected, withdrawn, ended or restored.
- **Accounts.** Just the names that are described above may join, and one network address may join only so
  often. Logging out ends just that token. Only the postmaster appoints staff, and dismissed staff lose their
  rights. A start with a new password shuts out the postmaster's old one and its tokens, and changes no other
  account.
- **Closing.** Only the postmaster closes an account, only a resident's, and for good. That shuts the account
  out, erases its undecided orders in the same change, and gives their room back on a full store.
- **Upgrades.** The server upgrades older keys as it starts, unless that would put orders in conflict. It then
  changes no order, and gives the search all the orders with their new keys. The list has the loops too and
  nothing that isn't real, and all of it is logged. Orders that were saved before other names and streets
  keep their answers.
- **Crashes and races.** Acknowledged orders, decisions, withdrawals, endings, restorings and closings survive
  crashes and disk faults, and several people can act at once.
- **Speed.** The searches finish, and in good time. With a chain of 999 moves, a lookup takes about 3 ms,
  and verifying for 50 people about 100 ms, or 250 ms if every name and address is as long as it can
  be. That's up to 1.5 s if the chain leads into the order, and each move has 10 other streets. It
  takes about 3.5 s if those people have 1,000 one-day orders before or after it, and other writes wait.
  Restoring makes the same search as verifying, and takes about as long. Refusing an upgrade over a loop
  of 1,000 moves for 50 people takes about 15 s, or a minute if those orders are as large as they can be.

The limit of 1,000 orders for an account is checked on every change. The limits on a name, an address
and a reason are checked as they're read.
