// The log's records, and the runs that replaying them rebuilds. This module uses no files.
import bytes { Bytes }
import measurement/events { Event }
import measurement/runs { Name, Reading, Run }
import ./seals { Audit, Tally }

// One record of the log.
internal data Entry { specimen: Name, event: Event }
Entry is Bytes { is_saved = true }

claim every entry: Entry {
  identical(bytes.try_decode<Entry>(bytes.encode(entry)), some(entry))
}

// The specimens whose runs are to be rebuilt. Only their records are checked against the rules.
internal type Scope = only(Name) | all

fn Scope.covers(self, specimen: Name) -> Bool {
  match self {
    :only(wanted) => specimen == wanted
    :all => true
  }
}

// The runs in a scope, as far as the journal has been replayed.
internal type Replay {
  internal readonly scope: Scope,
  internal readonly audit: Audit,
  internal readonly runs: Map<Name, Run> = Map(),

  // Every specimen's records, in the journal's order.
  internal readonly entries: ProofOnly<List<Entry>> = proof_only([]),
}
  // A run has exactly its specimen's own readings, in order, and its own number of positions.
  claim every specimen: Name {
    if @scope.covers(specimen) {
      identical(events.readings_of(@runs.get(specimen)), own_readings(@entries, specimen))
        and @runs.has(specimen) == @entries.any(entry => entry.specimen == specimen)
    }
  }

  claim every entry in @entries {
    if @scope.covers(entry.specimen) and entry.event is :started(positions) {
      @runs.get(entry.specimen)?.positions == positions
    }
  }

  claim @runs.keys() == started(@entries, @scope)
  claim @audit.seen.records == @entries.size

internal fn Replay.new(scope: Scope, sealed: Tally) -> Replay {
  Replay { scope, audit: Audit(sealed) }
}

// The specimens in this scope, in the order that they were started.
internal spec fn started(entries: [Entry], scope: Scope) -> [Name] {
  entries
    .filter(entry => scope.covers(entry.specimen) and entry.event is :started(_))
    .map(entry => entry.specimen)
}

internal spec fn own_readings(entries: [Entry], specimen: Name) -> [Reading] {
  entries
    .filter(entry => entry.specimen == specimen)
    .flat_map(entry => events.readings_in(entry.event))
}

// Replays the next record. Returns false if it makes no sense, which the log reports as damage.
internal fn Replay.add(edit self, saved: [u8]) -> Bool {
  spec decoded = bytes.try_decode<Entry>(saved)
  claim @scope == old @scope
  claim if result {
    decoded is some(entry) and identical(@entries, old @entries + [entry])
  }

  // Whatever could have been logged is replayed, and nothing else. So a record that damage has
  // doubled can't double a reading, or bring back one that was replaced.
  claim if decoded is some(entry) {
    result
      == (not @scope.covers(entry.specimen)
        or events.may_follow((old @runs).get(entry.specimen), entry.event))
  }

  // A record has its effect on its own specimen's run, and on no other.
  claim if result and decoded is some(entry) and @scope.covers(entry.specimen) {
    @runs.get(entry.specimen) is some(run)
      and events.is_filed((old @runs).get(entry.specimen), entry.event, run)
  }

  claim every other: Name {
    decoded?.specimen == other or identical(@runs.get(other), (old @runs).get(other))
  }

  entry = bytes.try_decode<Entry>(saved) else return false
  if @scope.covers(entry.specimen) {
    if not (events.is_new(@runs.get(entry.specimen), entry.event) catch _ { false }) {
      return false
    }

    // This does what `events.apply` does, but that takes an optional run, and the map doesn't hold
    // one. Making one would mean copying the run for each record, or taking it out of the map and
    // losing its place in the order.
    if entry.event is :started(positions) {
      @runs[entry.specimen] = Run(positions)
    } else {
      events.apply_to(edit @runs[entry.specimen], entry.event) catch _ { return false }
    }
  }

  @audit.add(saved)
  @entries = proof_only(@entries + [entry])
  true
}

internal fn Replay.into_runs(take self) -> Map<Name, Run> {
  claim identical(result, @runs)

  @runs
}
