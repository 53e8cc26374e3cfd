// The handlers that the operator's software registers.

import ./chunks { File }
import ./ledger
import ./schedule { Pass }

// What a handler is given: a pass that has closed, and what the station has of its files.
pub data Arrival { pass: Pass, files: List<File> }

pub type Handlers { by_satellite: Map<Text, List<Handler>> }
  claim every _, added in @by_satellite {
    every j in 0..added.size {
      every i in 0..j { added[i].name != added[j].name }
    }
  }

internal fn Handlers.new() -> Handlers { Handlers { by_satellite: Map() } }

internal data Handler { name: Text, handle: later fn(Arrival) fails HandlerFailure }

// Each handler may fail with a type of its own, so only the text is kept.
internal data HandlerFailure { reason: Text }

HandlerFailure is Shown {
  fn text(self) -> Text { @reason }
}

pub data RepeatedHandler { satellite: Text, name: Text }

RepeatedHandler is Shown {
  fn text(self) -> Text { "{@satellite} already has a handler named {@name}" }
}

// Has `handle` run after each pass whose satellite has exactly this name. It's retried if it fails
// or panics.
pub fn Handlers.add<E: Shown>(
  edit self,
  satellite: Str,
  name: Str,
  handle: concurrent fn(Arrival) fails E,
) fails RepeatedHandler {
  from handle
  spec names_before = (old self).names_of(satellite)

  claim fails == names_before.has(name)
  claim @names_of(satellite) == if succeeds { names_before + [name] } else { names_before }
  claim every other: Text {
    other == satellite or @names_of(other) == (old self).names_of(other)
  }

  // Adding a handler twice would run it twice, and the report couldn't tell the two apart.
  edit added = @by_satellite.get_or_insert(satellite, [])
  if added.any(handler => handler.name == name) { fail RepeatedHandler { satellite, name } }

  added.push(Handler {
    name,
    handle: arrival => handle(arrival) catch problem {
      fail HandlerFailure { reason: "{problem}" }
    },
  })
}

// A satellite's handlers, in the order that they were added.
internal fn Handlers.of_satellite(self, satellite: Str) -> [Handler] {
  added = @by_satellite.get(satellite) else return []
  added
}

// Each satellite's handlers by name, since shared state can't hold their code.
internal fn Handlers.names(self) -> Map<Text, List<Text>> {
  claim every satellite: Text { ledger.names_in(result, satellite) == @names_of(satellite) }

  var names = Map<Text, List<Text>>()
  for satellite, added in @by_satellite { names[satellite] = added.map(handler => handler.name) }
  names
}

internal spec fn Handlers.names_of(self, satellite: Str) -> [Text] {
  @of_satellite(satellite).map(handler => handler.name)
}
