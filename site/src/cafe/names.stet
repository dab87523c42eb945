// Names for everyone who isn't in the cast.

const given_names = words("""
  Ada Agnes Alfie Amara Anders Anika Archie Asha Astrid Basil Bea Bram Bruno Carys Cecil Chidi
  Clara Cormac Dara Davy Dilys Dora Eamon Elias Elsie Emeka Enid Esme Farid Felix Fern Finn Flora
  Freya Gil Greta Gus Hana Hattie Hugo Ida Idris Imani Ines Ivo Jago Jin Joan Jonah Jory June Kaito
  Kit Lars Leila Lena Lorna Luca Mabel Magnus Mei Milo Mina Morag Nadia Ned Nell Nico Olive Omar
  Orla Oskar Otto Pearl Percy Priya Rafa Ravi Rhys Rosa Rufus Sana Sid Signe Silas Sofia Stan Tam
  Tariq Tess Theo Una Vera Viggo Wilf Wren Yusuf
  """)

const surnames = words("""
  Adeyemi Alder Amato Ash Baird Banerjee Bell Berg Birch Blake Bloom Bolitho Bray Brook Burke Carne
  Chen Cole Costa Crane Cruz Dahl Dale Das Diaz Doyle Drake Dunn Ellery Eze Farr Fenn Flint Ford Fox
  Frost Gale Garcia Glass Gray Hale Hart Hassan Hayes Holm Hooper Hoskin Ito Ives Jensen Jory Kaur
  Keane Kemp Khan Kim Kowal Lamb Lark Lind Lowe Mace Mensah Moon Moreau Moss Nance Nash Nguyen Novak
  Oakes Okoro Olsen Park Pascoe Patel Pike Price Rahman Reed Roche Rossi Rowe Salt Sato Shaw Silva
  Singh Snow Stone Swift Tan Teague Thorne Vance Vega Voss Ward Webb Wolfe
  """)

fn words(text: Str) -> List<Text> { text.words().list().map(word => "{word}") }

// The two lists' sizes have no common factor, so stepping through both gives every pair once.
pub fn name(number: Size) -> Text {
  require number < given_names.size * surnames.size

  "{given_names[number * 31 % given_names.size]} {surnames[number * 37 % surnames.size]}"
}

test "no name is given out twice" {
  all = given_names.size * surnames.size
  expect Set.of(List.filled_by(all, number => name(number))).size == all
}
