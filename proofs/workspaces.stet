// Why a command does the same to its records' places as it did to the records.

part of workspaces

proof fn places_differ(workspace: Workspace) {
  claim every high: Size {
    every low in 0..high {
      if workspace.has(low) and workspace.has(high) {
        workspace.place_of(low) < workspace.place_of(high)
      }
    }
  }
}

proof fn span_is_in_one_piece(workspace: Workspace, start: Int, end: Int) {
  require every record in start..end { workspace.has(record) }
  claim every record in start..end {
    workspace.place_of(record) == workspace.place_of(start) + record - start
  }

  if start + 1 < end { span_is_in_one_piece(workspace, start, end - 1) }
}

spec fn Workspace.is_placed(self, places: Span, span: Span) -> Bool {
  if span.start == span.end {
    places == spans.empty
  } else {
    places.start == @place_of(span.start) and places.end == @place_of(span.end - 1) + 1
  }
}

spec fn Workspace.is_moved(self, moved: Command, command: Command) -> Bool {
  match (moved, command) {
    (:fill(places, a), :fill(span, b)) | (:add(places, a), :add(span, b)) =>
      @is_placed(places, span) and a == b
    (:scale(places, a, b), :scale(span, c, d)) => @is_placed(places, span) and a == c and b == d
    (:duplicate(places, place), :duplicate(span, to)) => @is_placed(places, span)
      and place == if span.start == span.end { 0 } else { @place_of(to) }
    (:sort(places), :sort(span)) => @is_placed(places, span)
    (:transfer(source, target, a), :transfer(from, to, b)) =>
      source == @place_of(from) and target == @place_of(to) and a == b
    (:sum(places, place), :sum(span, to)) => @is_placed(places, span) and place == @place_of(to)
    (:digest(places, a, place), :digest(span, b, to)) =>
      @is_placed(places, span) and a == b and place == @place_of(to)
    else => false
  }
}

// Whether `moved` does to the values what the command does to the first records.
spec fn Workspace.is_mirror(self, moved: Command, command: Command, first: [Int]) -> Bool {
  moved.fits(@values.size)
    and command.fits(first.size)
    and (command.overflows(first) or not moved.overflows(@values))
    and every record in 0..first.size {
      if @has(record) {
        moved.writes_record(@place_of(record)) == command.writes_record(record)
          and if command.writes_record(record) {
            moved.value_after(@values, @place_of(record)) == command.value_after(first, record)
          }
      }
    }
}

proof fn moving_mirrors(workspace: Workspace, moved: Command, command: Command, first: [Int]) {
  require workspace.is_ready_for(command, first), workspace.is_moved(moved, command)
  claim workspace.is_mirror(moved, command, first)

  places_differ(workspace)
  values = workspace.values
  if command is :transfer(from, to, _) { return }

  (source, target) = (command.reads()[0], command.writes()[0])
  span_is_in_one_piece(workspace, source.start, source.end)
  span_is_in_one_piece(workspace, target.start, target.end)
  prove moved.fits(values.size)
  (source_places, target_places) = (moved.reads()[0], moved.writes()[0])
  prove source_places.size() == source.size() and target_places.size() == target.size()

  prove values[source_places.start..source_places.end] == first[source.start..source.end]
  prove every k in 0..target.size() {
    workspace.has(target.start + k)
      and workspace.place_of(target.start + k) == target_places.start + k
  }

  prove every place in target_places.start..target_places.end {
    moved.value_after(values, place)
      == command.value_after(first, target.start + place - target_places.start)
  }

  prove every record in 0..first.size {
    if workspace.has(record) {
      moved.writes_record(workspace.place_of(record)) == command.writes_record(record)
    }
  }
}
