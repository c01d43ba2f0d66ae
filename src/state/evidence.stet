// Reads the stored rows into the evidence that a query works from.
part of state

pub fn State.evidence(self, river: River, now: Moment) -> Evidence {
  claim result.now == now and result.river == river

  claim @are_all_listed(result.soundings)
  claim every i, gauge in river.gauges { @is_history_of(gauge.name, result.histories[i]) }

  Evidence {
    now,
    river,
    histories: river.gauges.map(gauge => @history(gauge.name)),
    soundings: @list_soundings(),
  }
}

// A boat's rows come together, and share one copy of its name.
fn State.list_soundings(self) -> List<(Frozen<Name>, Sounding)> {
  claim @are_all_listed(result)

  var listed = List<(Frozen<Name>, Sounding)>()
  listed.reserve(@soundings.size())
  for row in @soundings.all() {
    invariant every (boat, sounding) in listed {
      @soundings.row((boat.value, sounding.taken, sounding.cell)) == sounding.depth
    }

    invariant every key: SoundingKey {
      if @soundings.row(key) is some(depth) and _rest.rows_left().get(key) is none {
        has_row(listed, key, depth)
      }
    }

    (name, taken, cell) = row.key()
    boat = match listed.last() {
      some((previous, _)) if previous.value == name => previous
      else => Frozen.of(name)
    }

    listed.push((boat, Sounding { taken, cell, depth: row.value() }))
  }

  listed
}

fn State.history(self, gauge: Name) -> History? {
  claim @is_history_of(gauge, result)

  rows = @levels.all().under(gauge).to_list()
  prove every (key, height) in rows { key.0 == gauge and @levels.row(key) == height }
  prove every taken: Moment {
    if @levels.row((gauge, taken)) is some(height) { rows.has(((gauge, taken), height)) }
  }

  History.if_any(rows.map(((key, height)) => Report { taken: key.1, height }))
}

// ## Terms for the claims

// Whether the list has every stored sounding, and no others.
spec fn State.are_all_listed(self, listed: [(Frozen<Name>, Sounding)]) -> Bool {
  (every (boat, sounding) in listed {
    @soundings.row((boat.value, sounding.taken, sounding.cell)) == sounding.depth
  })
    and every key: SoundingKey {
      if @soundings.row(key) is some(depth) { has_row(listed, key, depth) }
    }
}

spec fn has_row(listed: [(Frozen<Name>, Sounding)], key: SoundingKey, depth: Depth) -> Bool {
  any (boat, sounding) in listed {
    boat.value == key.0 and sounding == Sounding { taken: key.1, cell: key.2, depth }
  }
}

// Whether a history has just the gauge's stored reports, or is none if there aren't any.
spec fn State.is_history_of(self, gauge: Name, history: History?) -> Bool {
  match history {
    some(found) => (every report in found.reports {
      @levels.row((gauge, report.taken)) == report.height
    })
      and every taken: Moment {
        if @levels.row((gauge, taken)) is some(height) {
          found.reports.has(Report { taken, height })
        }
      }
    none => every taken: Moment { @levels.row((gauge, taken)) is none }
  }
}
