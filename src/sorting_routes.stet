// The route that tells sorting staff where a letter goes.
import json { Json }
import time { Date }
import server/http { Request, SignedIn }
import server/verbs { Verbs }
import ./envelope { Address, Name, Person, Place, Postcode, Street }
import ./state { database, reader }

pub fn add_routes(edit router: http.Router<Text>) { router.read("GET /destination", destination) }

data Letter is http.Query { name: Name, street: Street, postcode: Postcode, day: Date }

data Destination is Json { deliver_to: Address, redirected: Bool, orders: List<Text> }

fn destination(caller: SignedIn<Text>, request: Request, letter: Letter) -> Destination {
  person = Person(letter.name)
  addressed_to = Place(Address { street: letter.street, postcode: letter.postcode })
  chain =
    database.read(request, state => state.look_up(reader(caller), person, addressed_to, letter.day))
  Destination {
    deliver_to: chain.end.address,
    redirected: not chain.order_ids.is_empty(),
    orders: chain.order_ids,
  }
}
