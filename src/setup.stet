// What the host chooses for a game: its name, size, players and time limit, and the referee's
// address.
import json { Json }
import smtp
import extra/mime
import ./address { standard_spelling }
import ./board { Seat, Side }
import ./time_limit { TimeLimit }

const name_bytes = ascii_set_where(c => c is 'a'..='z' | '0'..='9' | '-')

pub type GameName = Text
  where not it.is_empty() and it.bytes.all(c => name_bytes.has(c)),
    "needs lower-case letters, digits and hyphens"

type Address = Text where smtp.Address.parse_international(it) is not none
type DisplayName = Text where not it.chars.any(c => c.is_unsafe_to_print())

pub data Person { name: DisplayName, address: Address }

// Reads "Ann <ann@example.org>", or a bare address.
pub fn Person.parse(text: Str) -> Person? {
  mailboxes = mime.parse_mailboxes_strict(text) catch _ { return none }
  [mime.Mailbox { name, address }] = mailboxes else return none
  Person {
    name: try DisplayName.of(if name.is_empty() { address.cut('@').0 } else { name }),
    address: try Address.of(address),
  }
}

pub fn Person.mailbox(self) -> smtp.Mailbox {
  address = smtp.Address.parse_international(@address) else panic("an Address always parses")
  smtp.Mailbox { name: @name, address }
}

pub fn Person.has_address(self, address: Str) -> Bool {
  standard_spelling(@address) == standard_spelling(address)
}

// The players are in the order of their seats.
pub data Setup {
  name: GameName,
  side: Side,
  referee: Person,
  players: List<Person>,
  time_limit: TimeLimit? = none,
} where 2 <= players.size <= 4, "a game has 2 to 4 players"

pub Setup is Json

// If two players shared an address, the second could never move.
pub spec fn have_own_addresses(players: [Person]) -> Bool {
  every at, player in players {
    every earlier in 0..at { not players[earlier].has_address(player.address) }
  }
}

pub fn Setup.repeated_address(self) -> Text? {
  claim (result is none) == have_own_addresses(@players)

  for at, player in @players {
    if @players[..at].any(earlier => earlier.has_address(player.address)) { return player.address }
  }

  none
}

// This is only asked of a new game. One that was saved without it can still be played.
pub spec fn Setup.tells_everyone_apart(self) -> Bool {
  have_own_names(@players) and every player in @players { not @referee.has_address(player.address) }
}

pub spec fn have_own_names(players: [Person]) -> Bool {
  every at, player in players {
    every earlier in 0..at { not players[earlier].name.equals_no_case_ascii(player.name) }
  }
}

pub fn Setup.repeated_name(self) -> Text? {
  claim (result is none) == have_own_names(@players)

  for at, player in @players {
    if @players[..at].any(earlier => earlier.name.equals_no_case_ascii(player.name)) {
      return player.name
    }
  }

  none
}

pub fn Setup.seat_of(self, address: Str) -> Seat? {
  claim if result is some(seat) {
    seat < @players.size and @players[seat].has_address(address)
  } else {
    every player in @players { not player.has_address(address) }
  }

  claim every seat, player in @players {
    if have_own_addresses(@players) and player.has_address(address) { result == seat }
  }

  @players.find_where(player => player.has_address(address)).map(at => Seat(at))
}

test "a person is an address, with or without a name" {
  expect Person.parse("Ann Lee <ann@x.org>") == Person { name: "Ann Lee", address: "ann@x.org" }
  expect Person.parse("bob@x.org") == Person { name: "bob", address: "bob@x.org" }
  expect Person.parse(each("", "ann", "a@x.org, b@x.org", "=?utf-8?Q?=1B?= <a@x.org>")) is none
}

test "every spelling of a player's address finds their seat, and no other address does" {
  spellings = ["ann@müller.de", "Ann@MÜLLER.de", "ann@mu\u{308}ller.de", "ANN@XN--mller-kva.de"]
  ann = Person { name: "Ann", address: spellings[each(0..4)] }
  bob = Person { name: "Bob", address: "ann@muller.de" }
  game = Setup { name: "harbour", side: 5, referee: bob, players: [bob, ann] }
  expect spellings.all(address => game.seat_of(address) == 1)
  expect game.seat_of(each("anne@müller.de", "ann@möller.de", "änn@müller.de", "")) is none
}
