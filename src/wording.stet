// Figures, names and sentences that several pages write in the same way.
part of view

fn kw_range(first: Int, last: Int) -> Text {
  if first == last { first.with_commas() } else { "{first.with_commas()}–{last.with_commas()}" }
}

// Shows watts as kW, rounded to one place.
fn kw_text(watts: Int) -> Text { Tenths.units((watts + 50) / 100).text().with_commas() }

fn names_of(members: [Member]) -> Text { members.map(member => member.name).join(", ") }

// Returns a sentence about each typed point that isn't in use.
fn unused_points(ladder: Ladder) -> List<Text> {
  var sentences = List<Text>()
  for from in 1..ladder.top() {
    unused = ladder.unused_at(from)
    if unused.up is some(point) {
      capacity = ladder.stages[from].highest.with_commas()
      sentences.push(not_using(from, point, "stage {from} gives only {capacity} kW"))
    }

    if unused.down is some(point) {
      sentences.push(not_using(from, point, "it isn't below the step-up point"))
    }
  }

  sentences
}

fn not_using(from: Size, point: Int, reason: Str) -> Text {
  "Step {from} ↔ {from + 1} isn't using your typed {point.with_commas()}: {reason}."
}
