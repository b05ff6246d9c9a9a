// What a room and its parts have to say. They only add letters to the mail, and state.stet sends
// them.
import ./player { ClientId, Person }

// Text for one client, without its last newline.
pub data Letter { to: ClientId, text: Text }

pub fn tell_each(edit mail: List<Letter>, people: [Person], text: Str) {
  claim mail == old mail + people.map(person => Letter { to: person.id, text })

  for person in people { mail.push(Letter { to: person.id, text }) }
}
