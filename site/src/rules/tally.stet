// Gathers equal things, so that a cart of 99 mugs doesn't take 99 rows to show.

pub data Tally<T> { thing: T, count: Int }

// The tallies are in the order that their things first came.
pub fn tally<T: Equal + Copy>(things: [T]) -> List<Tally<T>> {
  claim result.sum(it => it.count) == things.size

  var tallies = List<Tally<T>>()
  for thing in things {
    if tallies.find_where(it => it.thing == thing) is some(at) {
      tallies[at].count += 1
    } else {
      tallies.push(Tally { thing, count: 1 })
    }
  }

  tallies
}

expect tally([7, 5, 7]) == [Tally { thing: 7, count: 2 }, Tally { thing: 5, count: 1 }]
