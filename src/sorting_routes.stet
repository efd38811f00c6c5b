// The route that tells sorting staff where a letter goes.
import json { Json }
import time { Date }
import server/http { Request, SignedIn }
import server/verbs { Verbs }
import ./envelope { Address, Name, Person, Place, Postcode, Street }
import ./state { Actor, database, reader, State }

pub fn add_routes(edit router: http.Router<Text>) { router.read("GET /destination", destination) }

data Letter is http.Query { name: Name, street: Street, postcode: Postcode, day: Date }

data Destination is Json { name: Name, deliver_to: Address, redirected: Bool, orders: List<Text> }

fn destination(caller: SignedIn<Text>, request: Request, letter: Letter) -> Destination {
  claim before destination_of(_, actor, asked) { actor == reader(caller) and asked == letter }
  claim if succeeds { destination_of returned result }

  database.read(request, state => destination_of(state, reader(caller), letter))
}

fn destination_of(state: State, actor: Actor, letter: Letter) -> Destination {
  claim succeeds == (actor.role is :sorter | :clerk)

  // The reply is the chain for the name, the address and the day that were asked about.
  claim if succeeds {
    state.look_up(
      actor,
      Person(letter.name),
      Place(Address { street: letter.street, postcode: letter.postcode }),
      letter.day,
    ) returns chain
      and result.name == chain.name
      and result.deliver_to == chain.end.address
      and result.orders == chain.order_ids
      and result.redirected == (chain.order_ids.size > 0)
  }

  addressed_to = Place(Address { street: letter.street, postcode: letter.postcode })
  chain = state.look_up(actor, Person(letter.name), addressed_to, letter.day)
  Destination {
    name: chain.name,
    deliver_to: chain.end.address,
    redirected: not chain.order_ids.is_empty(),
    orders: chain.order_ids,
  }
}
