// Who sits in a seat. Only a person has a connection, so a computer can't be sent a letter.
import ./command { Name }

pub type ClientId = Int

pub type Side = bell | boat

pub data Person { id: ClientId, name: Name }

pub data Computer { number: Int, side: Side }

pub type Player = person(Person) | computer(Computer)

// A person's name can't hold a hyphen, so nobody can pass for a computer.
pub fn Player.name(self) -> Text {
  match self {
    :person(person) => person.name
    :computer(computer) => "bot-{computer.number}"
  }
}

pub fn Player.is_client(self, id: ClientId) -> Bool {
  // The proofs of secrecy find a person's boat by this, so a slip here would leave them empty.
  claim result == match self {
    :person(person) => person.id == id
    :computer(_) => false
  }

  self is :person(person) and person.id == id
}

pub fn people_among(players: [Player]) -> List<Person> {
  claim every person: Person { result.has(person) == players.has(:person(person)) }

  players.filter_map(player => if player is :person(person) { person } else { none })
}
