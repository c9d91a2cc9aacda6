// If a caller gives a value with an O or an I, it also fits the units that have a 0 or a 1 in its
// place. So if the catalog has both, it leaves more units than those whose owners would give it.
import ./answers { Topic }

pub fn as_digits(value: Str) -> Text { value.replace("O", "0").replace("I", "1") }

// Visits the index of each value with that of each other value that it could stand for.
pub fn for_each_pair<E>(topic: Topic, values: [Text], visit: fn(Size, Size) fails E) {
  if topic is :feature(_) or values.all(value => letter_places(value) == 0) { return }
  places = values.map(value => letter_places(value))
  indexes: List<Size> = List.filled_by(values.size, index => index)
  for _, alike in indexes.group_by(index => as_digits(values[index])) {
    for said in alike {
      for meant in alike {
        // A digit never stands for a letter.
        if meant != said and (places[meant] & ~places[said]) == 0 { visit(said, meant) }
      }
    }
  }
}

// Has a bit set for each O or I in a model or a character.
fn letter_places(value: Str) -> u64 {
  var places: u64 = 0
  for at, c in value.bytes {
    if c is 'O' | 'I' { places |= u64(1) << at }
  }

  places
}
