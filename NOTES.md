# Notes

## Open questions
- **Two people with the same full name at one address** can't be told apart, since an envelope
  carries nothing else. For now they count as one person, unless they write their names
  differently, as with "Jr". Should an order carry something more?
- **What does a clerk check?** The spec doesn't say. The service records the decision, and leaves it
  to the clerk to make sure that the filer may speak for the people named.
- **Who appoints staff?** The spec doesn't say, so there's a fourth role, the postmaster, who does.
- **May dates be in the past?** For now they may, both in a new order and when one is ended, so that
  a conflict that is noticed late can be settled. A lookup of a past day therefore answers from the
  orders as they stand now, and isn't a record of where mail went.

## What must always hold
1. My mail is only diverted by an order that names me, whoever else at my address has moved.
2. Only verified orders that are in force on the day count, at every step of a chain.
3. My mail follows me to the end of the chain, and there's never more than one way for it to go.
4. My mail never goes in a circle, on any date.
5. Only a clerk verifies or rejects an order, never their own, and what they verified never grows.
6. No other resident can see or change my order, or learn where I've gone.
7. An order or a decision that was acknowledged is never lost.
