// Why the printed route is the planned one: each step sends an applicant where its plan does.
part of master

// The heading leads to position `to`, for somebody who has just passed the one before `next`.
spec fn leads_to(heading: Heading, to: Int, next: Int, series: Series) -> Bool {
  match heading {
    :next => to == next
    :to(place) => is_place_of(series, place, to) and next <= to
    :lost => to < 0
  }
}

spec fn is_place_of(series: Series, place: Place, at: Int) -> Bool {
  if at < series.questions.size {
    place is :question(number) and is_number_of(number, at, series.first_part)
  } else {
    place == end_of(series.first_part)
  }
}

spec fn keeps_to_plan(steps: [Step], planned: [Directions], series: Series, reply: Reply) -> Bool {
  first = series.first_part else 0
  printed = fill_in(steps, paper_of(series, reply))
  meant = follow(planned, first, reply)
  printed.answered == meant.answered
    and leads_to(printed.heading, meant.next, first + steps.size, series)
}

proof fn same_tick_is_found(
  places: [Place?],
  for_the_rest: Place?,
  nexts: [Size],
  at: Int,
  series: Series,
  reply: Reply,
) {
  require places.size == nexts.size
  require every choice, next in nexts {
    at < next
      and (places[choice] else for_the_rest) is some(place)
      and is_place_of(series, place, next)
  }

  claim leads_to(
    heading_beside_tick(places, for_the_rest, at, reply),
    beside_tick(nexts, at, reply),
    at + 1,
    series,
  )

  if nexts.size > 0 {
    same_tick_is_found(
      places[..nexts.size - 1],
      for_the_rest,
      nexts[..nexts.size - 1],
      at,
      series,
      reply,
    )
  }
}
