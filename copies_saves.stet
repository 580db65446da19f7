// Saves a Planner as bytes, and restores it.
//
// A save is an envelope that holds the name of its form, and then a SavedPlanner. Users keep saves
// across upgrades, so a change to the saved types needs a new form, beside a reader for this one.

part of copies

const form: Str = "copies 3\n"

// The second form had no pins, and the first had no sizes, rents or credits either. The same types
// read both, and leave those empty or at 0.
const second_form: Str = "copies 2\n"
const first_form: Str = "copies 1\n"

// At a period each nanosecond, a Planner would take over a century to get here. A later period can
// only be forged, and would leave the count too little room before it overflowed.
const latest_saved_period = 1 << 62

data SavedPlanner is Bytes { network: SavedNetwork, objects: Map<Text, SavedObject>, period: Int }
data SavedObject { placement: SavedPlacement, planned_in: Int }

pub type RestoreError = damaged | unknown_form

RestoreError is Shown {
  fn text(self) -> Text {
    match self {
      :damaged => "these bytes aren't a saved Planner, or they've been damaged"
      :unknown_form => "this save is in a form that this version of the package doesn't know"
    }
  }
}

// Returns bytes that `restore` turns back into this Planner. Act on a step only once you've stored
// a save in which it's the next step.
pub fn Planner.save(self) -> List<u8> { envelope.wrap(concat([form, bytes.encode(@to_saved())])) }

// Returns a Planner that answers every call as the saved one would have. It knows nothing of what
// happened after the save, so restore the latest one, and find out what became of each next step.
pub fn Planner.restore(save: [u8]) -> Planner fails RestoreError {
  contents = envelope.unwrap(save) else fail :damaged
  encoded = without_form(contents) else fail :unknown_form
  saved = bytes.try_decode<SavedPlanner>(encoded) else fail :damaged
  Planner.from_saved(saved) else fail :damaged
}

// Returns none unless the contents start with the name of a form that can be read.
fn without_form(contents: [u8]) -> [u8]? {
  claim if contents.strip_prefix(form) is some(rest) { result == rest }

  contents.strip_prefix(form)
    else contents.strip_prefix(second_form)
    else contents.strip_prefix(first_form)
}

// Restoring a save succeeds, and gives back everything that the Planner held.
pub proof fn restoring_undoes_saving(planner: Planner) {
  require planner.period <= latest_saved_period

  claim Planner.restore(planner.save()).is_same_as(planner)

  maps_go_by_entries()
  encoded = bytes.encode(planner.to_saved())
  prove envelope.unwrap(planner.save()) is some(contents) and without_form(contents) == encoded[..]
  saved_form_decides(planner, Planner.restore(planner.save()), planner.to_saved())
}

pub proof fn damaged_save_is_refused(planner: Planner, other: [u8]) {
  claim if envelope.is_damaged_copy(other, planner.save()) {
    not (Planner.restore(other) returns _)
  }

  if envelope.is_damaged_copy(other, planner.save()) {
    envelope.damage_shows(other, planner.save())
  }
}

fn Planner.to_saved(self) -> SavedPlanner {
  claim @is_saved_as(result)

  var objects = Map<Text, SavedObject>()
  for name, object in @objects {
    objects[name] = SavedObject {
      placement: object.placement.save(),
      planned_in: object.planned_in,
    }
  }

  SavedPlanner { network: @network.save(), objects, period: @period }
}

// Anyone can make a checksum match, so this takes nothing on trust.
fn Planner.from_saved(saved: SavedPlanner) -> Planner? {
  claim if result is some(planner) { planner.is_saved_as(saved) }
  claim every original: Planner {
    if original.is_saved_as(saved) and original.period <= latest_saved_period { result is not none }
  }

  if not 1 <= saved.period <= latest_saved_period { return none }

  network = try Network.restore(saved.network)
  var planner = Planner { network, objects: Map(), period: saved.period }
  prove every original: Planner {
    if original.is_saved_as(saved) { identical(original.network.tree, planner.network.tree) }
  } by {
    if original.is_saved_as(saved) {
      save_decides(original.network, planner.network, saved.network)
    }
  }

  for name, object in saved.objects {
    if object.planned_in >= saved.period { return none }
    placement =
      try Placement.restore(planner.network.tree, planner.network.total_cost, object.placement)
    planner.objects[name] = Object { placement, planned_in: object.planned_in }
  }

  planner
}
