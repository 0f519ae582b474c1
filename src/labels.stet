// Gives each region a number and a color, which last from one edit to the next.
import ./color { Color }

pub type Number = Int where it >= 1

pub data Label { number: Number, color: Color }

// A label from before an edit, and the region that it lies in now.
pub data Leftover { label: Label, region: Size? }

pub spec fn has_distinct_numbers(labels: [Label]) -> Bool {
  every i in 0..labels.size {
    every j in 0..i { labels[i].number != labels[j].number }
  }
}

// Returns a label for each region. A region keeps the first leftover that lies in it. If there's
// none, it gets its color from `colors`, and the lowest number that wasn't in use.
pub fn assign(leftovers: [Leftover], colors: [Color]) -> List<Label> {
  require every i in 0..leftovers.size {
    every j in 0..i { leftovers[i].label.number != leftovers[j].label.number }
  }

  claim result.size == colors.size
  claim has_distinct_numbers(result)
  claim every region in 0..colors.size {
    match leftovers.first_where(each => each.region == some(region)) {
      some(kept) => result[region] == kept.label
      none => result[region].color == colors[region]
    }
  }

  used = Set.of(leftovers.map(each => each.label.number))
  var labels = List<Label>(), fresh: Number = 1
  for region, color in colors {
    // Each label so far is a leftover's, or has a number that no leftover has and no later one
    // will.
    invariant labels.size == region and has_distinct_numbers(labels)
    invariant every done in 0..region {
      match leftovers.first_where(each => each.region == some(done)) {
        some(kept) => labels[done] == kept.label
        none => labels[done].color == colors[done]
          and labels[done].number < fresh
          and not used.has(labels[done].number)
      }
    }

    if leftovers.first_where(each => each.region == some(region)) is some(kept) {
      labels.push(kept.label)
    } else {
      while used.has(fresh) { fresh += 1 }
      labels.push(Label { number: fresh, color })
      fresh += 1
    }
  }

  labels
}

test "the first leftover wins, and new regions fill the gaps in the numbers" {
  (two, four) = (Label { number: 2, color: :rose }, Label { number: 4, color: :sky })
  leftovers = [Leftover { label: four, region: 1 }, Leftover { label: two, region: 1 }]
  expect assign(leftovers, [:lime, :clear, :blue])
    == [Label { number: 1, color: :lime }, four, Label { number: 3, color: :blue }]
}
