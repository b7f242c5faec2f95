// Whatever happens to the census, a researcher who matches files by their bytes can't isolate a
// small group.
import ../renaming { Form }
import ../samples { Address, Border, Few, form }
import ./history { Event, History, forms_of }
import ./office { Kept, all_kept }

test "no history of releases lets a researcher isolate a small group" (
  first_arrivals: [(Address, Few); 5],
  later_events: List<Event>,
  borders: List<Border>,
  minimum: Few,
) {
  set_time_limit(120s)
  var history = History(minimum, borders)
  history.play(first_arrivals, later_events)
}

test "no series of minimums lets a researcher isolate a small group" (
  first_arrivals: [(Address, Few); 5],
  rounds: [(Few, [Event; 2]); 4],
  minimum: Few,
) {
  set_time_limit(120s)
  var history = History(minimum)
  history.play(first_arrivals, rounds.flat_map(((next, events)) => {
    [Event.set_minimum(next), events[0], events[1], :release]
  }))
}

test "identical files that are first released together don't let a researcher isolate others" (
  first_arrivals: [(Address, Few); 5],
  twins: [(u8, u8); 8],
  rounds: [[Event; 3]; 4],
  minimum: Few,
) {
  set_time_limit(120s)
  var history = History(minimum)
  for (address, count) in first_arrivals { history.arrive(address, count) }
  history.make_twins(twins.map(twin => some(twin)))
  history.play([], rounds.flat_map(events => [events[0], events[1], events[2], :release]))
}

test "stand-ins never let a researcher isolate a small group, nor make a release smaller" (
  first_arrivals: [(Address, Few); 5],
  twins: [(u8, u8)?; 4],
  rounds: [(u8, Few, [Event; 2], Kept?); 5],
  minimum: Few,
) {
  set_time_limit(120s)
  var history = History(minimum)
  for (address, count) in first_arrivals { history.arrive(address, count) }
  history.make_twins(twins)
  for (first, corrections, events, kept) in rounds {
    history.office.kept = kept else all_kept
    history.play([], [Event.change(first, corrections, :correct), events[0], events[1]])
  }
}

test "lists that come and go never let a researcher isolate a small group" (
  first_arrivals: [(Address, Few); 5],
  twins: [(u8, u8)?; 4],
  rounds: [([u8?; 3], [Event; 2], Kept); 5],
  minimum: Few,
) {
  set_time_limit(120s)
  var history = History(minimum)
  for (address, count) in first_arrivals { history.arrive(address, count) }
  history.make_twins(twins)
  for (listed, events, kept) in rounds {
    (history.listed, history.office.kept) = (listed, kept)
    history.play([], events)
  }
}

// Copies of a run of released files, in any version, turn up in one district along with latecomers.
data Spill { first: u8, copies: Few, address: Address, latecomers: Few }

test "no copies of released forms let a researcher isolate a small group" (
  first_arrivals: [(Address, Few); 5],
  later_events: [Event; 8],
  spills: [Spill; 3],
  minimum: Few,
) {
  var history = History(minimum), copies = List<Form>()
  history.play(first_arrivals, later_events)
  for spill in spills {
    released = history.researcher.trails.keys()
    for offset in 0..min(spill.copies, released.size) {
      var stray = form(spill.address.place(), -1 - copies.size)
      stray.original.digest = released[(spill.first + offset) % released.size]
      copies.push(stray)
    }

    history.arrive(spill.address, spill.latecomers)
    _ = history.release(copies + forms_of(history.census))
  }
}

test "no copies over other households' files let a researcher isolate a small group" (
  first_arrivals: [(Address, Few); 5],
  later_events: [Event; 8],
  overwrites: [(u8, u8, Few); 3],
  minimum: Few,
) {
  var history = History(minimum)
  history.play(first_arrivals, later_events)
  var forms = forms_of(history.census)
  for (source, target, count) in overwrites {
    released = history.researcher.trails.keys()
    for offset in 0..min(count, min(released.size, forms.size)) {
      forms[(Int(target) + offset) % forms.size].original.digest =
        released[(Int(source) + offset) % released.size]
    }

    _ = history.release(forms)
  }
}
